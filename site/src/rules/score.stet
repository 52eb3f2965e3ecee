// What the scouts think of a robot. It's worked out afresh from the roster, so there's no tally
// that could go on counting a rating.
import big { Integer }
import ./crew { ScoutId }
import ./lists { has_no_repeats }
import ./roster { Roster, Watch }

// One scout's counting ratings of a robot, whose average is `total` over `count`.
pub data ScoutAverage { scout: ScoutId, total: Int, count: Size } where count > 0

// The average of the scouts' averages is exactly `top` over `bottom`. Those are multiples of every
// scout's count, so on a long day they outgrow an Int.
pub type Score { pub readonly averages: List<ScoutAverage>, top: Integer, bottom: Integer }
  claim @bottom.value() > 0

pub table Mark | label: Str {
  one_opinion  | "One opinion"
  disagreement | "Scouts disagree"
}

// Returns none for a robot that has no counting rating.
pub fn score_of(roster: Roster, robot: Str) -> Score? {
  claim (result is none) == not roster.watches.any(watch => counts_for(watch, roster, robot))
  claim if result is some(score) {
    are_the_ratings(score.averages, roster, robot) and score.is_their_average()
  }

  averages = averages_of(roster, robot)
  if averages.is_empty() { none } else { combined(averages) }
}

fn averages_of(roster: Roster, robot: Str) -> List<ScoutAverage> {
  claim are_the_ratings(result, roster, robot)

  rated = roster.watches.filter(watch => {
    watch.robot == robot and roster.is_made(watch) and watch.report.rating is not none
  })

  var averages = List<ScoutAverage>()
  for scout, _ in roster.crew.scouts {
    invariant has_no_repeats(averages.map(it => it.scout))
    invariant every it in averages { it.scout < scout and sums_up(it, rated) }
    invariant every watch in rated {
      watch.scout >= scout or any it in averages { it.scout == watch.scout }
    }

    theirs = rated.filter(watch => watch.scout == scout)
    if theirs.is_empty() { continue }
    total = theirs.sum(watch => watch.report.rating else panic("each of these has a rating"))
    averages.push(ScoutAverage { scout, total, count: theirs.size })
  }

  averages
}

fn combined(take averages: List<ScoutAverage>) -> Score {
  proved require not averages.is_empty()
  claim result.averages == averages and result.is_their_average()

  scale = common_multiple(averages)
  var top = Integer.from_int(0)
  for at, it in averages {
    invariant top.value() == averages[..at].sum(done => scaled(done, scale.value()))

    top = top.add(it.times(scale))
  }

  Score { bottom: scale.mul_int(averages.size), top, averages }
}

fn common_multiple(averages: [ScoutAverage]) -> Integer {
  claim result.value() > 0 and every it in averages { result.value() % it.count == 0 }

  var product = Integer.from_int(1)
  for at, it in averages {
    prove every done in 0..=at { (product.value() * it.count) % averages[done].count == 0 }

    product = product.mul_int(it.count)
  }

  product
}

fn ScoutAverage.times(self, scale: Integer) -> Integer {
  proved require scale.value() > 0
  claim result.value() == scaled(self, scale.value())

  division = scale.div_rem_floor(Integer.from_int(@count)) else panic("the count isn't 0")
  division.quotient.mul_int(@total)
}

// Returns -1, 0 or 1, as this score is lower than the other, exactly equal to it or higher.
pub fn Score.compare(self, other: Score) -> Int {
  claim (result > 0) == @is_above(other) and (result < 0) == other.is_above(self)

  @top.mul(other.bottom).compare(other.top.mul(@bottom))
}

// The nearest number of tenths, with halves rounded up.
fn Score.tenths(self) -> Int {
  spec twentieths = 20 * @top.value()
  claim (2 * result - 1) * @bottom.value() <= twentieths < (2 * result + 1) * @bottom.value()

  division =
    @top.mul_int(20).add(@bottom).div_rem_floor(@bottom.mul_int(2)) else panic("the bottom isn't 0")
  division.quotient.to_int() else panic("a score is from 1 to 5")
}

pub fn Score.text(self) -> Text {
  tenths = @tenths()
  "{tenths / 10}.{tenths % 10}"
}

pub fn Score.rating_count(self) -> Int { @averages.sum(it => it.count) }

pub fn Score.basis(self) -> Text {
  "{@averages.size.with_noun("scout", "scouts")}, {@rating_count().with_noun("rating", "ratings")}"
}

pub fn Score.mark(self) -> Mark? {
  claim (result == :one_opinion) == (@averages.size == 1)
  claim (result == :disagreement) == any a in @averages {
    any b in @averages {
      a.total * b.count - b.total * a.count >= 2 * a.count * b.count
    }
  }

  if @averages.size == 1 { return :one_opinion }
  is_split = @averages.any(high => @averages.any(low => {
    high.total * low.count >= (low.total + 2 * low.count) * high.count
  }))

  if is_split { :disagreement } else { none }
}

// What a score is, in the terms that the claims are written in.

spec fn counts_for(watch: Watch, roster: Roster, robot: Str) -> Bool {
  watch.robot == robot
    and watch.number <= roster.played_through
    and not watch.is_missed
    and watch.report.rating is not none
}

// Each scout who has a counting rating is there once, with all of those and no others.
spec fn are_the_ratings(averages: [ScoutAverage], roster: Roster, robot: Str) -> Bool {
  counting = roster.watches.filter(watch => counts_for(watch, roster, robot))
  has_no_repeats(averages.map(it => it.scout))
    and (every watch in counting {
      any it in averages { it.scout == watch.scout }
    })
    and every it in averages { sums_up(it, counting) }
}

spec fn sums_up(average: ScoutAverage, counting: [Watch]) -> Bool {
  theirs = counting.filter(watch => watch.scout == average.scout)
  average.count == theirs.size and average.total == theirs.sum(watch => watch.report.rating else 0)
}

// The top adds up the averages and the bottom counts them, at a scale that makes each one whole.
spec fn Score.is_their_average(self) -> Bool {
  if @averages.is_empty() { return false }
  scale = @bottom.value() / @averages.size
  @bottom.value() == scale * @averages.size
    and (every it in @averages { scale % it.count == 0 })
    and @top.value() == @averages.sum(it => scaled(it, scale))
}

spec fn scaled(average: ScoutAverage, scale: Int) -> Int { scale / average.count * average.total }

pub spec fn Score.is_above(self, other: Score) -> Bool {
  @top.value() * other.bottom.value() > other.top.value() * @bottom.value()
}
