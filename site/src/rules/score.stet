// What the scouts think of a robot. It's worked out afresh from the roster, so there's no tally
// that could go on counting a rating.
import big { Integer }
import ./crew { ScoutId }
import ./lists { has_no_repeats }
import ./roster { Roster, Watch }

// One scout's counting ratings of a robot, whose average is `total` over `count`.
pub data Opinion { scout: ScoutId, total: Int, count: Size } where count > 0

// The average of the scouts' averages is exactly `top` over `bottom`. Those are multiples of every
// scout's count, so on a long day they outgrow an Int.
pub type Score { pub readonly opinions: List<Opinion>, top: Integer, bottom: Integer }
  claim @bottom.value() > 0

pub table Mark | label: Str {
  one_opinion  | "One opinion"
  disagreement | "Scouts disagree"
}

// Returns none for a robot that has no counting rating.
pub fn score_of(roster: Roster, robot: Str) -> Score? {
  claim (result is none) == not roster.watches.any(watch => counts_for(watch, roster, robot))
  claim if result is some(score) {
    are_the_ratings(score.opinions, roster, robot) and score.is_their_average()
  }

  opinions = opinions_of(roster, robot)
  if opinions.is_empty() { none } else { average(opinions) }
}

fn opinions_of(roster: Roster, robot: Str) -> List<Opinion> {
  claim are_the_ratings(result, roster, robot)

  rated = roster.watches.filter(watch => {
    watch.robot == robot and roster.is_made(watch) and watch.report.rating is not none
  })

  var opinions = List<Opinion>()
  for scout, _ in roster.crew.scouts {
    invariant has_no_repeats(opinions.map(it => it.scout))
    invariant every it in opinions { it.scout < scout and sums_up(it, rated) }
    invariant every watch in rated {
      watch.scout >= scout or any it in opinions { it.scout == watch.scout }
    }

    theirs = rated.filter(watch => watch.scout == scout)
    if theirs.is_empty() { continue }
    total = theirs.sum(watch => watch.report.rating else panic("each of these has a rating"))
    opinions.push(Opinion { scout, total, count: theirs.size })
  }

  opinions
}

fn average(take opinions: List<Opinion>) -> Score {
  proved require not opinions.is_empty()
  claim result.opinions == opinions and result.is_their_average()

  scale = common_multiple(opinions)
  var top = Integer.from_int(0)
  for at, it in opinions {
    invariant top.value() == opinions[..at].sum(done => scaled(done, scale.value()))

    top = top.add(it.average_times(scale))
  }

  Score { bottom: scale.mul_int(opinions.size), top, opinions }
}

fn common_multiple(opinions: [Opinion]) -> Integer {
  claim result.value() > 0 and every it in opinions { result.value() % it.count == 0 }

  var product = Integer.from_int(1)
  for at, it in opinions {
    prove every done in 0..=at { (product.value() * it.count) % opinions[done].count == 0 }

    product = product.mul_int(it.count)
  }

  product
}

fn Opinion.average_times(self, scale: Integer) -> Integer {
  proved require scale.value() > 0
  claim result.value() == scaled(self, scale.value())

  division = scale.div_rem_floor(Integer.from_int(@count)) else panic("the count isn't 0")
  division.quotient.mul_int(@total)
}

// Returns -1, 0 or 1, as this score is lower than the other, exactly equal to it or higher.
pub fn Score.compare(self, other: Score) -> Int {
  claim (result > 0) == @is_above(other) and (result < 0) == other.is_above(self)

  @top.mul(other.bottom).compare(other.top.mul(@bottom))
}

// The nearest number of tenths, with halves rounded up.
fn Score.tenths(self) -> Int {
  spec twentieths = 20 * @top.value()
  claim (2 * result - 1) * @bottom.value() <= twentieths < (2 * result + 1) * @bottom.value()

  division =
    @top.mul_int(20).add(@bottom).div_rem_floor(@bottom.mul_int(2)) else panic("the bottom isn't 0")
  division.quotient.to_int() else panic("a score is from 1 to 5")
}

pub fn Score.text(self) -> Text {
  tenths = @tenths()
  "{tenths / 10}.{tenths % 10}"
}

pub fn Score.rating_count(self) -> Int { @opinions.sum(it => it.count) }

pub fn Score.basis(self) -> Text {
  "{@opinions.size.with_noun("scout", "scouts")}, {@rating_count().with_noun("rating", "ratings")}"
}

pub fn Score.mark(self) -> Mark? {
  claim (result == :one_opinion) == (@opinions.size == 1)
  claim (result == :disagreement) == any a in @opinions {
    any b in @opinions {
      a.total * b.count - b.total * a.count >= 2 * a.count * b.count
    }
  }

  if @opinions.size == 1 { return :one_opinion }
  is_split = @opinions.any(high => @opinions.any(low => {
    high.total * low.count >= (low.total + 2 * low.count) * high.count
  }))

  if is_split { :disagreement } else { none }
}

// The ticket's own terms, which the claims are written in.

spec fn counts_for(watch: Watch, roster: Roster, robot: Str) -> Bool {
  watch.robot == robot
    and watch.number <= roster.played_through
    and not watch.is_missed
    and watch.report.rating is not none
}

// Each scout who has a counting rating is there once, with all of those and no others.
spec fn are_the_ratings(opinions: [Opinion], roster: Roster, robot: Str) -> Bool {
  counting = roster.watches.filter(watch => counts_for(watch, roster, robot))
  has_no_repeats(opinions.map(it => it.scout))
    and (every watch in counting {
      any it in opinions { it.scout == watch.scout }
    })
    and every it in opinions { sums_up(it, counting) }
}

spec fn sums_up(opinion: Opinion, counting: [Watch]) -> Bool {
  theirs = counting.filter(watch => watch.scout == opinion.scout)
  opinion.count == theirs.size and opinion.total == theirs.sum(watch => watch.report.rating else 0)
}

// The top adds up the averages and the bottom counts them, at a scale that makes each one whole.
spec fn Score.is_their_average(self) -> Bool {
  if @opinions.is_empty() { return false }
  scale = @bottom.value() / @opinions.size
  @bottom.value() == scale * @opinions.size
    and (every it in @opinions { scale % it.count == 0 })
    and @top.value() == @opinions.sum(it => scaled(it, scale))
}

spec fn scaled(opinion: Opinion, scale: Int) -> Int { scale / opinion.count * opinion.total }

pub spec fn Score.is_above(self, other: Score) -> Bool {
  @top.value() * other.bottom.value() > other.top.value() * @bottom.value()
}
