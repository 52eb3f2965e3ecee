// How well a robot has been seen, and what chances it has left. All of this is worked out afresh
// from the roster, so there's no tally that could go on counting a missed observation.
import ./crew { ScoutId }
import ./lists { has_no_repeats }
import ./roster { Roster }
import ./schedule { Robot }

pub const max_target = 99

// The number of observations that are wanted of a robot.
pub type Target = Int where 0 <= it <= max_target

// What became of a robot's match. One with no scout is `open` until it's played, and then `passed`.
pub table Look | label: Str {
  made         | "Seen"
  missed       | "Missed"
  passed       | "Not seen"
  booked       | "Booked"
  open         | "No scout yet"
}

pub data Chance { key number: Int, look: Look, scout: ScoutId? }

pub table Standing | label: Str {
  unreachable      | "Unreachable"
  none_to_spare    | "None to spare"
  one_to_spare     | "One to spare"
  needs_scouts     | "Needs scouts"
  on_course        | "On course"
  met              | "Target met"
}

pub data Coverage {
  key robot: Robot,
  target: Target,
  made: Size,
  booked: Size,
  remaining: Size,
  standing: Standing,
  observers: List<ScoutId>,
} where booked <= remaining

pub fn look_at(roster: Roster, number: Int, robot: Str) -> Look {
  spec counts = is_watched(roster, number, robot)
  claim (result == :made) == (counts and number <= roster.played_through)
  claim (result == :booked) == (counts and number > roster.played_through)
  claim (result == :missed) == any watch in roster.watches {
    watch.number == number and watch.robot == robot and watch.is_missed
  }

  claim if result is :open | :passed { (result == :open) == (number > roster.played_through) }

  match roster.watch_on(number, robot).map(watch => roster.status_of(watch)) {
    some(:booked) => :booked
    some(:made) => :made
    some(:missed) => :missed
    none => if roster.is_played(number) { :passed } else { :open }
  }
}

pub fn chances_of(roster: Roster, robot: Str) -> List<Chance> {
  roster.schedule.matches.filter(game => game.has(robot)).map(game => Chance {
    number: game.number,
    look: look_at(roster, game.number, robot),
    scout: roster.watch_on(game.number, robot)?.scout,
  })
}

pub fn coverage_of(roster: Roster, robot: Str, target: Target) -> Coverage {
  spec so_far = observations_made(roster, robot)
  spec left = matches_left(roster, robot)
  claim result.robot == robot and result.target == target
  claim result.made == so_far and result.remaining == left
  claim result.booked == observations_booked(roster, robot)
  claim (result.standing == :unreachable) == (so_far + left < target)
  claim (result.standing == :met) == (so_far >= target)
  claim result.is_running_out() == (so_far < target and target <= so_far + left <= target + 1)
  claim (result.standing == :none_to_spare) == (so_far < target and so_far + left == target)
  claim (result.standing == :on_course)
    == (so_far < target and target <= so_far + result.booked and so_far + left > target + 1)
  claim every scout: ScoutId {
    result.observers.has(scout) == is_observer(roster, scout, robot)
  }

  claim has_no_repeats(result.observers)
  claim result.has_one_opinion() == rests_on_one_scout(roster, robot)

  var made: Size = 0, booked: Size = 0, remaining: Size = 0
  for game in roster.schedule.matches {
    if not game.has(robot) { continue }
    look = look_at(roster, game.number, robot)
    if look == :made { made += 1 }
    if look == :booked { booked += 1 }
    if not roster.is_played(game.number) { remaining += 1 }
  }

  standing = standing_of(target - made, booked, remaining)
  Coverage {
    robot,
    target,
    made,
    booked,
    remaining,
    standing,
    observers: observers_of(roster, robot),
  }
}

fn standing_of(needed: Int, booked: Size, remaining: Size) -> Standing {
  if needed <= 0 { return :met }
  if needed > remaining { return :unreachable }
  if needed == remaining { return :none_to_spare }
  if needed == remaining - 1 { return :one_to_spare }
  if needed > booked { :needs_scouts } else { :on_course }
}

// The scouts who have really seen a robot, each listed once.
fn observers_of(roster: Roster, robot: Str) -> List<ScoutId> {
  claim every scout: ScoutId { result.has(scout) == is_observer(roster, scout, robot) }
  claim has_no_repeats(result)

  var observers = List<ScoutId>()
  for watch in roster.watches {
    if watch.robot != robot or not roster.is_made(watch) { continue }
    if not observers.has(watch.scout) { observers.push(watch.scout) }
  }

  observers
}

// How many more observations the target asks for.
pub fn Coverage.needed(self) -> Int { max(0, @target - @made) }

// How many of those have no scout yet, though there's a match left for them.
pub fn Coverage.to_book(self) -> Int { max(0, min(@needed(), @remaining) - @booked) }

pub fn Coverage.is_running_out(self) -> Bool { @standing is :none_to_spare | :one_to_spare }

// Whether a match is one of the few that could still make up the robot's plan.
pub fn Coverage.is_urgent(self, look: Look) -> Bool {
  look is :open | :missed and @is_running_out() and @to_book() > 0
}

pub fn Coverage.has_one_opinion(self) -> Bool { @observers.size == 1 }

// The terms of SPEC.md, which the claims are written in.

pub spec fn is_watched(roster: Roster, number: Int, robot: Str) -> Bool {
  any watch in roster.watches {
    watch.number == number and watch.robot == robot and not watch.is_missed
  }
}

pub spec fn is_observer(roster: Roster, scout: ScoutId, robot: Str) -> Bool {
  any watch in roster.watches {
    watch.scout == scout
      and watch.robot == robot
      and watch.number <= roster.played_through
      and not watch.is_missed
  }
}

pub spec fn is_sole_observer(roster: Roster, scout: ScoutId, robot: Str) -> Bool {
  every other: ScoutId { is_observer(roster, other, robot) == (other == scout) }
}

pub spec fn rests_on_one_scout(roster: Roster, robot: Str) -> Bool {
  any watch in roster.watches { is_sole_observer(roster, watch.scout, robot) }
}

pub spec fn observations_made(roster: Roster, robot: Str) -> Int {
  roster.schedule.matches.count(game => {
    game.has(robot)
      and game.number <= roster.played_through
      and is_watched(roster, game.number, robot)
  })
}

pub spec fn observations_booked(roster: Roster, robot: Str) -> Int {
  roster.schedule.matches.count(game => {
    game.has(robot)
      and game.number > roster.played_through
      and is_watched(roster, game.number, robot)
  })
}

pub spec fn matches_left(roster: Roster, robot: Str) -> Int {
  roster.schedule.matches.count(game => game.has(robot) and game.number > roster.played_through)
}

// The lead is never told to give up on a robot that she could still get: whatever is done in the
// matches to come, a target that was declared unreachable isn't met.
pub proof fn unreachable_is_never_met(now: Roster, later: Roster, robot: Str, target: Target) {
  require later.schedule == now.schedule
  require every watch in later.watches {
    watch.number > now.played_through or now.watches.has(watch)
  }

  require coverage_of(now, robot, target).standing == :unreachable
  claim coverage_of(later, robot, target).made < target
}

// Nor is she told that there's hope when there's none: any other target is met if the robot is
// watched in each match that it has left.
pub proof fn other_targets_can_be_met(now: Roster, later: Roster, robot: Str, target: Target) {
  require later.schedule == now.schedule
  require every watch in now.watches {
    watch.number > now.played_through or later.watches.has(watch)
  }

  require every game in now.schedule.matches {
    game.number <= later.played_through
      and (game.number <= now.played_through
        or not game.has(robot)
        or is_watched(later, game.number, robot))
  }

  require coverage_of(now, robot, target).standing != :unreachable
  claim coverage_of(later, robot, target).standing == :met
}

// A miss takes one observation off its robot's count, with nothing more to do.
pub proof fn a_miss_stops_counting(before: Roster, number: Int, robot: Str) {
  require is_watched(before, number, robot)

  spec after = with_miss(before, number, robot)
  claim look_at(after, number, robot) == :missed
  claim if number <= before.played_through {
    observations_made(after, robot) == observations_made(before, robot) - 1
  } else {
    observations_booked(after, robot) == observations_booked(before, robot) - 1
  }
}

fn with_miss(take roster: Roster, number: Int, robot: Str) -> Roster {
  roster.set_missed(number, robot, true)
  roster
}
