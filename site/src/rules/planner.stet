// Fills a roster's gaps. The planner only proposes: each watch goes through `Roster.assign`, so
// nothing here can break the roster's rules.
import ./allotment { Want, allot }
import ./coverage { coverage_of, look_at }
import ./crew { ScoutId }
import ./roster { Roster }
import ./schedule { Match, Robot }
import ./targets { Targets }

// Adds watches to the matches that are still to come, and leaves those that are there alone.
pub fn fill_gaps(edit roster: Roster, targets: Targets) {
  for (number, robots) in robots_to_watch(roster, targets) { staff(edit roster, number, robots) }
  for robot in roster.rivals() {
    if targets.of(robot) >= 2 { add_second_opinion(edit roster, robot) }
  }
}

// The scouts who have neither a duty nor a robot in a match.
pub fn idle_scouts(roster: Roster, number: Int) -> List<ScoutId> {
  roster.crew.present().filter(scout => {
    roster.crew.duty(roster.schedule, scout, number) is none
      and roster.watch_by(number, scout) is none
  })
}

// The scouts who have seen a robot or are booked to, once for each time.
pub fn eyes_on(roster: Roster, robot: Str) -> List<ScoutId> {
  roster.watches
    .filter(watch => watch.robot == robot and not watch.is_missed)
    .map(watch => watch.scout)
}

fn is_open(roster: Roster, game: Match, robot: Str) -> Bool {
  game.has(robot) and look_at(roster, game.number, robot) == :open
}

fn robots_to_watch(roster: Roster, targets: Targets) -> List<(Int, List<Robot>)> {
  (games, rivals) = (roster.upcoming(), targets.coverages(roster))
  wants = rivals.map(rival => {
    options = positions_where(games, game => is_open(roster, game, rival.robot))
    Want { has: rival.seen + rival.planned, target: rival.target, options }
  })

  chosen = allot(wants, games.map(game => idle_scouts(roster, game.number).size))
  List.filled_by(games.size, at => (games[at].number, chosen[at].map(robot => rivals[robot].robot)))
}

// Gives each of these robots a scout, who is new to it wherever that can be arranged.
fn staff(edit roster: Roster, number: Int, robots: [Robot]) {
  scouts = idle_scouts(roster, number).sorted_by(scout => workload(roster, scout))
  wants = robots.map(robot => {
    eyes = Set.of(eyes_on(roster, robot))
    options = positions_where(scouts, scout => not eyes.has(scout))
    Want { has: eyes.size, target: eyes.size + 1, options }
  })

  for at, chosen in allot(wants, List.filled(scouts.size, 1)) {
    for robot in chosen { book(edit roster, number, robots[robot], scouts[at]) }
  }

  for robot in robots {
    if roster.watch_on(number, robot) is not none { continue }
    scout = freshest(roster, robot, idle_scouts(roster, number))
      else panic("a match is allotted no more robots than it has scouts")
    book(edit roster, number, robot, scout)
  }
}

fn workload(roster: Roster, scout: ScoutId) -> Size {
  roster.watches.count(watch => watch.scout == scout)
}

// Picks whoever has had this robot least often, and among those, whoever has the least to do.
fn freshest(roster: Roster, robot: Str, scouts: [ScoutId]) -> ScoutId? {
  eyes = eyes_on(roster, robot)
  scouts.min_by(scout => (eyes.count(other => other == scout), workload(roster, scout)))
}

// A robot that would end with one scout's opinion gets another look, even beyond its target.
fn add_second_opinion(edit roster: Roster, robot: Str) {
  eyes = Set.of(eyes_on(roster, robot))
  if eyes.size != 1 { return }
  for game in roster.upcoming() {
    if not is_open(roster, game, robot) { continue }
    others = idle_scouts(roster, game.number).filter(scout => not eyes.has(scout))
    if freshest(roster, robot, others) is some(scout) {
      return book(edit roster, game.number, robot, scout)
    }
  }
}

fn book(edit roster: Roster, number: Int, robot: Str, scout: ScoutId) {
  roster.assign(number, robot, scout) catch _ {
    panic("an idle scout can watch any rival that's playing")
  }
}

fn positions_where<T>(items: [T], is_wanted: fn(T) -> Bool) -> List<Size> {
  var positions = List<Size>()
  for at, item in items {
    if is_wanted(item) { positions.push(at) }
  }

  positions
}
