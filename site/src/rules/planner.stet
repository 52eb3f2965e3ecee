// Fills a roster's gaps. The planner only proposes: each watch goes through `Roster.assign`, so
// nothing here can break the roster's rules. That it never replaces a watch is proved here.
import ./allotment { Want, allot }
import ./coverage { look_at }
import ./crew { ScoutId }
import ./lists { has_no_repeats }
import ./rearrangement { Booking, Opening, Rival }
import ./roster { Roster, Watch }
import ./schedule { Match, Robot }
import ./targets { Targets }

// Adds watches to the matches that are still to come, and leaves those that are there alone.
pub fn fill_gaps(edit roster: Roster, targets: Targets) {
  claim only_adds_bookings(old roster, roster)

  // So nothing that the lead has booked, seen or marked as missed is lost.
  claim every watch in old roster.watches { roster.watches.has(watch) }

  plan = first_plan(roster, targets)
  watches = with_more_opinions(roster, targets, plan) else {
    roster = plan
    return
  }

  for watch in watches {
    (number, robot, scout) = (watch.number, watch.robot, watch.scout)
    is_taken =
      roster.watch_on(number, robot) is not none or roster.watch_by(number, scout) is not none
    if is_taken or roster.is_played(number) { panic("a plan is only rearranged within its gaps") }
    book(edit roster, number, robot, scout)
  }
}

// Picks each robot's matches, and then their scouts.
fn first_plan(take roster: Roster, targets: Targets) -> Roster {
  claim only_adds_bookings(old roster, result)

  for (number, robots) in robots_to_watch(roster, targets) { staff(edit roster, number, robots) }
  for robot in roster.rivals() {
    if targets.of(robot) >= 2 { add_second_opinion(edit roster, robot) }
  }

  roster
}

// Bookings to make in place of those that a plan adds, if a small change to them leaves fewer
// rivals with one scout's opinion.
fn with_more_opinions(roster: Roster, targets: Targets, plan: Roster) -> List<Watch>? {
  (games, robots) = (roster.upcoming(), roster.rivals())
  openings = games.map(game => Opening {
    robots: positions_where(robots, robot => is_open(roster, game, robot)),
    scouts: idle_scouts(roster, game.number).sorted_by(scout => workload(plan, scout)),
  })

  rivals = List.filled_by(robots.size, at => Rival {
    target: targets.of(robots[at]),
    eyes: eyes_on(roster, robots[at]),
    games: positions_where(openings, opening => opening.robots.has(Size(at))),
  })

  added = plan.watches[roster.watches.size..].map(watch => Booking {
    game: games.find_where(game => game.number == watch.number) else panic("it's still to come"),
    robot: robots.find(watch.robot) else panic("only rivals are booked"),
    scout: watch.scout,
  })

  better = try rearrangement.improve(rivals, openings, added)
  better.map(it => Watch {
    number: games[it.game].number,
    robot: robots[it.robot],
    scout: it.scout,
  })
}

// The scouts who have neither a duty nor a robot in a match.
pub fn idle_scouts(roster: Roster, number: Int) -> List<ScoutId> {
  claim every scout: ScoutId {
    result.has(scout)
      == (roster.crew.duty(roster.schedule, scout, number) is none
        and has_no_robot(roster, number, scout))
  }

  claim has_no_repeats(result)

  roster.crew.present().filter(scout => {
    roster.crew.duty(roster.schedule, scout, number) is none
      and roster.watch_by(number, scout) is none
  })
}

// The scouts who have seen a robot or are booked to, once for each time.
pub fn eyes_on(roster: Roster, robot: Str) -> List<ScoutId> {
  roster.watches
    .filter(watch => watch.robot == robot and not watch.is_missed)
    .map(watch => watch.scout)
}

fn is_open(roster: Roster, game: Match, robot: Str) -> Bool {
  claim if result { has_no_scout(roster, game.number, robot) }

  game.has(robot) and look_at(roster, game.number, robot) == :open
}

fn robots_to_watch(roster: Roster, targets: Targets) -> List<(Int, List<Robot>)> {
  claim every (number, robots) in result { can_staff(roster, number, robots) }
  claim every later in 0..result.size {
    every earlier in 0..later { result[earlier].0 < result[later].0 }
  }

  (games, rivals) = (roster.upcoming(), targets.coverages(roster))
  wants = rivals.map(rival => {
    options = positions_where(games, game => is_open(roster, game, rival.robot))
    Want { has: rival.made + rival.booked, target: rival.target, options }
  })

  prove every robot, want in wants {
    every at in want.options {
      at < games.size and has_no_scout(roster, games[at].number, rivals[robot].robot)
    }
  }

  chosen = allot(wants, games.map(game => idle_scouts(roster, game.number).size))
  List.filled_by(games.size, at => (games[at].number, chosen[at].map(robot => rivals[robot].robot)))
}

// Gives each of these robots a scout, who is new to it wherever that can be arranged.
fn staff(edit roster: Roster, number: Int, robots: [Robot]) {
  proved require can_staff(roster, number, robots)
  claim only_books_in(number, old roster, roster)

  scouts = idle_scouts(roster, number).sorted_by(scout => workload(roster, scout))
  wants = robots.map(robot => {
    eyes = Set.of(eyes_on(roster, robot))
    options = positions_where(scouts, scout => not eyes.has(scout))
    Want { has: eyes.size, target: eyes.size + 1, options }
  })

  seats = allot(wants, List.filled(scouts.size, 1))

  // Each robot wants just one more scout, so no booking below takes the place of an earlier one.
  prove every later in 0..seats.size {
    every earlier in 0..later {
      every robot in seats[later] { not seats[earlier].has(robot) }
    }
  }

  for at, chosen in seats {
    invariant every later in at..seats.size {
      has_no_robot(roster, number, scouts[later])
        and every robot in seats[later] { has_no_scout(roster, number, robots[robot]) }
    }

    if chosen.first() is some(robot) { book(edit roster, number, robots[robot], scouts[at]) }
  }

  for robot in robots {
    if roster.watch_on(number, robot) is not none { continue }
    scout = freshest(roster, robot, idle_scouts(roster, number))
      else panic("a match is allotted no more robots than it has scouts")
    book(edit roster, number, robot, scout)
  }
}

fn workload(roster: Roster, scout: ScoutId) -> Size {
  roster.watches.count(watch => watch.scout == scout)
}

// Picks whoever has had this robot least often, and among those, whoever has the least to do.
fn freshest(roster: Roster, robot: Str, scouts: [ScoutId]) -> ScoutId? {
  eyes = eyes_on(roster, robot)
  scouts.min_by(scout => (eyes.count(other => other == scout), workload(roster, scout)))
}

// A robot that would end with one scout's opinion gets another look, even beyond its target.
fn add_second_opinion(edit roster: Roster, robot: Str) {
  claim only_adds_bookings(old roster, roster)

  eyes = Set.of(eyes_on(roster, robot))
  if eyes.size != 1 { return }
  for game in roster.upcoming() {
    if not is_open(roster, game, robot) { continue }
    others = idle_scouts(roster, game.number).filter(scout => not eyes.has(scout))
    if freshest(roster, robot, others) is some(scout) {
      return book(edit roster, game.number, robot, scout)
    }
  }
}

fn book(edit roster: Roster, number: Int, robot: Str, scout: ScoutId) {
  // `assign` would replace whatever was in the way, so nothing may be.
  proved require number > roster.played_through
  proved require has_no_scout(roster, number, robot) and has_no_robot(roster, number, scout)
  claim roster.watches == old roster.watches + [Watch { number, robot, scout }]
  claim only_adds_bookings(old roster, roster)

  roster.assign(number, robot, scout) catch _ {
    panic("an idle scout can watch any rival that's playing")
  }
}

fn positions_where<T>(items: [T], is_wanted: fn(T) -> Bool) -> List<Size> {
  claim every at in result { at < items.size and is_wanted(items[at]) }

  var positions = List<Size>()
  for at, item in items {
    if is_wanted(item) { positions.push(at) }
  }

  positions
}

// Everything is as it was, apart from new bookings for matches that are still to come.
spec fn only_adds_bookings(was: Roster, now: Roster) -> Bool {
  now.schedule == was.schedule
    and now.crew == was.crew
    and now.played_through == was.played_through
    and now.reopened_through == was.reopened_through
    and now.watches.size >= was.watches.size
    and every at, watch in now.watches {
      if at < was.watches.size {
        watch == was.watches[at]
      } else {
        watch.number > was.played_through and not watch.is_missed
      }
    }
}

spec fn only_books_in(number: Int, was: Roster, now: Roster) -> Bool {
  only_adds_bookings(was, now)
    and every watch in now.watches { watch.number == number or was.watches.has(watch) }
}

spec fn can_staff(roster: Roster, number: Int, robots: [Robot]) -> Bool {
  number > roster.played_through
    and has_no_repeats(robots)
    and every robot in robots { has_no_scout(roster, number, robot) }
}

spec fn has_no_scout(roster: Roster, number: Int, robot: Str) -> Bool {
  every watch in roster.watches { watch.number != number or watch.robot != robot }
}

spec fn has_no_robot(roster: Roster, number: Int, scout: ScoutId) -> Bool {
  every watch in roster.watches { watch.number != number or watch.scout != scout }
}
