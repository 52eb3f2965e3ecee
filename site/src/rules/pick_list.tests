import json
import ./crew { Crew, Scout }
import ./fixtures { Few }
import ./report { Rating }
import ./schedule { Match, Schedule }

// These are in the order of their numbers.
const robots: List<Robot> = ["9", "99", "99A", "100"]

type Which = Size where it <= 3

// With only three ratings to give, scores often tie.
type Glance { robot: Which, scout: Few, above_two: Few }
type Glances = List<Glance> where it.size <= 10

fn roster_with(glances: [Glance]) -> Roster {
  var roster = Roster(crew: Crew { scouts: ["Ana", "Ben", "Cal"].map(name => Scout { name }) })
  matches = List.filled_by(10, at => Match { number: at + 1, red: robots[2..], blue: robots[..2] })
  roster.set_schedule(Schedule { matches })
  roster.play_through(10)
  for at, it in glances {
    roster.assign(at + 1, robots[it.robot], it.scout)
    expect roster.change_report((at + 1, robots[it.robot], it.scout), :set_rating(it.rating()))
  }

  roster
}

fn Glance.rating(self) -> Rating { 2 + @above_two }

fn order(roster: Roster, picks: Picks) -> List<Robot> { entries(roster, picks).map(it => it.robot) }

test "ties go to more scouts, then more ratings, then the lower number" {
  expect order(roster_with([]), Picks()) == robots

  pairs: List<(Which, Few)> = [(0, 0), (1, 0), (2, 0), (2, 0), (2, 0), (3, 0), (3, 1)]
  tied = pairs.map(((robot, scout)) => Glance { robot, scout, above_two: 1 })
  expect order(roster_with(tied), Picks()) == ["100", "99A", "9", "99"]
}

test "a day with no rivals has no next pick" {
  expect next_pick(entries(Roster(), Picks())) is none
}

// Sorts the best first. Any count of ratings divides 2520, and any count of scouts divides 6.
fn merit(glances: [Glance], robot: Str) -> (Int, Int, Int) {
  its = glances.filter(it => robots[it.robot] == robot)
  averages = [0, 1, 2]
    .map(scout => its.filter(it => it.scout == scout))
    .filter(theirs => not theirs.is_empty())
    .map(theirs => theirs.sum(it => it.rating() * 2520) / theirs.size)
  (-averages.sum(it => it * 6 / averages.size), -averages.size, -its.size)
}

type Step =
  | set_group(Which, Group)
  | move(Which, Which?)
  | set_taken(Which, Bool)
  | set_team(Which?)

test "the list is that of a plain model, whatever the lead does" (
  glances: Glances,
  steps: List<Step>,
) {
  var roster = roster_with(glances), picks = Picks()
  var shortlist = List<Robot>(), barred = Set<Robot>(), taken = Set<Robot>()
  ranked = robots.sorted_by(robot => merit(glances, robot))
  for step in [Step.set_team(none)] + steps {
    match step {
      :set_group(at, group) => {
        picks.set_group(robots[at], group)
        if not shortlist.has(robots[at]) { shortlist.push(robots[at]) }
        if group != :shortlisted { shortlist.retain(it => it != robots[at]) }
        if group == :do_not_pick {
          barred.add(robots[at])
        } else {
          _ = barred.swap_remove(robots[at])
        }
      }
      :move(at, next) => {
        picks.move(robots[at], next.map(it => robots[it]))
        if shortlist.find(robots[at]) is some(from) {
          moved = shortlist.remove(from)
          to = if next is some(it) { shortlist.find(robots[it]) } else { none }
          shortlist.insert(to else shortlist.size, moved)
        }
      }
      :set_taken(at, is_taken) => {
        picks.set_taken(robots[at], is_taken)
        if is_taken { taken.add(robots[at]) } else { _ = taken.swap_remove(robots[at]) }
      }
      :set_team(at) => roster.change_crew(crew => crew.robot = at.map(it => robots[it]) else "")
    }

    rest = ranked.filter(it => not shortlist.has(it))
    expected =
      (shortlist + rest.sorted_by(it => barred.has(it))).filter(it => it != roster.crew.robot)
    expect order(roster, picks) == expected
    expect next_pick(entries(roster, picks))
      == expected.first_where(it => not taken.has(it) and not barred.has(it))
    expect json.try_decode<Picks>(json.encode(picks)) == picks
  }
}

test "a shortlist with a robot twice, or one that's not to be picked, can't be read" {
  expect json.try_decode<Picks>(`{"shortlist":["9"],"do_not_pick":["99"]}`) is not none
  expect json.try_decode<Picks>(`{"shortlist":["9"],"do_not_pick":["9"]}`) is none
  expect json.try_decode<Picks>(`{"shortlist":["9","9"]}`) is none
}
