// Compares whole plans with a full search, on small days that have duties, bookings and misses.
// The search works out who is free by itself, and shares no helper with the planner.
import random
import ./crew { Absence, Crew, Scout, ScoutId }
import ./fixtures { schedule_of }
import ./planner { fill_gaps }
import ./roster { Roster, Watch }
import ./targets { Targets }

const match_count = 6

// `own_targets` is how many of the rivals have a target of their own.
table Shape    | letters: Str | per_match: Size | scout_count: Size | own_targets: Size {
  roomy        | "ABCD"       | 3               | 3                 | 1
  short_handed | "ABCDEF"     | 4               | 2                 | 3
}

data Day { rivals: List<Text>, before: Roster, targets: Targets, planned: Roster }

// Drawing from a seed gives busy days, where generated records would mostly be empty.
fn planned_day(seed: u32, shape: Shape) -> Day {
  rivals = shape.letters.bytes.map(letter => "{Char(letter)}")
  var rng = random.new(seed), lines = List<Text>(), scouts = List<Scout>()
  for _ in 0..match_count {
    var robots = rivals + ["U"]
    rng.shuffle(edit robots)
    lines.push(robots[..shape.per_match].join(""))
  }

  for id in 0..shape.scout_count {
    first = 1 + rng.below(2 * match_count)
    scouts.push(Scout {
      name: "Scout {id}",
      drives: rng.below(3) == 0,
      repairs: rng.below(3) == 0,
      absences: [Absence { duty: :judging, first, last: first + rng.below(2) }],
      has_left: rng.below(8) == 0,
    })
  }

  crew = Crew { robot: "U", scouts, queue_margin: rng.below(3), repair_margin: rng.below(3) }
  var roster = Roster(crew: crew), targets = Targets { usual: rng.below(5) }
  for robot in rivals[..shape.own_targets] { targets.set(robot, rng.below(5)) }
  roster.set_schedule(schedule_of(lines.map(line => line[..])))
  roster.play_through(rng.below(3))
  for _ in 0..rng.below(12) {
    (number, robot) = (1 + rng.below(match_count), rivals[rng.below(rivals.size)])
    _ = roster.assign(number, robot, rng.below(shape.scout_count)) catch _ {}
    if rng.below(3) == 0 { roster.set_missed(number, robot, true) }
  }

  before = copy roster
  fill_gaps(edit roster, targets)
  Day { rivals, before, targets, planned: roster }
}

fn is_free(roster: Roster, id: ScoutId, number: Int) -> Bool {
  (crew, scout) = (roster.crew, roster.crew.scouts[id])
  for game in roster.schedule.matches {
    if not (game.red + game.blue).has("U") { continue }
    if scout.drives and game.number - crew.queue_margin <= number <= game.number { return false }
    if scout.repairs and game.number < number <= game.number + crew.repair_margin { return false }
  }

  not scout.has_left
    and not scout.absences.any(away => away.first <= number <= away.last)
    and not roster.watches.any(watch => watch.number == number and watch.scout == id)
}

fn free_scouts(roster: Roster, number: Int) -> List<ScoutId> {
  ids: List<ScoutId> = List.filled_by(roster.crew.scouts.size, id => id)
  ids.filter(id => is_free(roster, id, number))
}

fn is_bookable(roster: Roster, number: Int, robot: Str) -> Bool {
  game = roster.schedule.matches[number - 1]
  number > roster.played_through
    and (game.red + game.blue).has(robot)
    and not roster.watches.any(watch => watch.number == number and watch.robot == robot)
}

// The scout of each observation and booking, in the order in which they were made.
fn looks(roster: Roster, robot: Str) -> List<ScoutId> {
  roster.watches.filter(it => it.robot == robot and not it.is_missed).map(it => it.scout)
}

// Every tally of looks, with one number for each rival, that some plan within the targets gives.
fn possible_tallies(rivals: [Text], roster: Roster, targets: Targets) -> List<List<Int>> {
  start: List<Int> = rivals.map(robot => looks(roster, robot).size)
  var tallies = Set.of([start])
  for number in 1..=match_count {
    var plans = Set<(List<Int>, Int)>()
    for tally in tallies { plans.add((tally, free_scouts(roster, number).size)) }
    for at, robot in rivals {
      if not is_bookable(roster, number, robot) { continue }
      for (tally, scouts_left) in copy plans {
        if scouts_left == 0 or tally[at] >= targets.of(robot) { continue }
        var more = copy tally
        more[at] += 1
        plans.add((more, scouts_left - 1))
      }
    }

    for (tally, _) in plans { tallies.add(tally) }
  }

  var all = List<List<Int>>()
  for tally in tallies { all.push(tally) }
  all
}

// What the planner added beyond a robot's target is left out.
fn Day.tally(self) -> List<Int> {
  @rivals.map(robot => {
    min(looks(@planned, robot).size, max(@targets.of(robot), looks(@before, robot).size))
  })
}

test "no other plan books more of what's wanted, or does more for the robots seen least" (
  seed: u32,
) {
  day = planned_day(seed, each(Shape.all))
  tallies = possible_tallies(day.rivals, day.before, day.targets)
  expect day.tally().sum() == tallies.map(tally => tally.sum()).max()
  expect day.tally().sorted() == tallies.map(tally => tally.sorted()).max()
}

test "a target is passed only by one look, which is a second opinion" (seed: u32) {
  day = planned_day(seed, each(Shape.all))
  for at, robot in day.rivals {
    scouts = looks(day.planned, robot)
    within = day.tally()[at]
    if scouts.size == within { continue }
    expect scouts.size == within + 1 and day.targets.of(robot) >= 2
    expect Set.of(scouts[..within]).size == 1 and Set.of(scouts).size == 2
  }
}

test "no robot is left with one opinion while another scout is free to watch it" (seed: u32) {
  day = planned_day(seed, each(Shape.all))
  for robot in day.rivals {
    scouts = looks(day.planned, robot)
    if day.targets.of(robot) < 2 or Set.of(scouts).size != 1 { continue }
    for number in 1..=match_count {
      if not is_bookable(day.planned, number, robot) { continue }
      expect free_scouts(day.planned, number).all(scout => scout == scouts[0])
    }
  }
}

test "nobody is booked for a robot again while a scout who is new to it is free" (seed: u32) {
  day = planned_day(seed, each(Shape.all))
  for watch in day.planned.watches[day.before.watches.size..] {
    scouts = looks(day.planned, watch.robot)
    earlier = day.planned.watches[..day.planned.watches.find(watch) else panic("it's from there")]
    if earlier.any(it => it.robot == watch.robot and it.scout == watch.scout and not it.is_missed) {
      expect free_scouts(day.planned, watch.number).all(scout => scouts.has(scout))
    }
  }
}

fn Day.single_opinions(self) -> Size {
  @rivals.count(robot => @targets.of(robot) >= 2 and Set.of(looks(@planned, robot)).size == 1)
}

fn Day.without(self, watch: Watch) -> Day {
  var day = copy self
  day.planned.unassign(watch.number, watch.robot)
  day
}

// The day with each booking that could be added to it.
fn Day.with_one_more(self) -> List<Day> {
  var days = List<Day>()
  for number in 1..=match_count {
    for scout in free_scouts(@planned, number) {
      for robot in @rivals {
        if not is_bookable(@planned, number, robot) { continue }
        var day = copy self
        day.planned.assign(number, robot, scout) catch _ { panic("both are free") }
        days.push(day)
      }
    }
  }

  days
}

// Takes out any one or two of the plan's bookings, and puts in any others, up to two.
fn Day.expect_no_better_eyes(self) {
  added = @planned.watches[@before.watches.size..]
  for at, first in added {
    for second in added[at..] {
      emptied = @without(first).without(second)
      refilled = emptied.with_one_more()
      for other in [emptied] + refilled + refilled.flat_map(it => it.with_one_more()) {
        if other.single_opinions() >= @single_opinions() { continue }
        expect other.tally().sum() < @tally().sum() or other.tally().sorted() < @tally().sorted()
      }
    }
  }
}

test "no change to one or two bookings leaves fewer single opinions, unless it does less" (
  seed: u32,
) {
  day = planned_day(seed, each(Shape.all))
  if day.single_opinions() > 0 { day.expect_no_better_eyes() }
}

// Few generated days need this, so here's one that does.
test "a robot that takes another's scout can give its own to a third" {
  planned_day(740229897, :roomy).expect_no_better_eyes()
}
