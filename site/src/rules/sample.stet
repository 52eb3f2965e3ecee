// An invented tournament, halfway through its day, which a first visit shows.
import random
import ./crew { Absence, Crew, Scout }
import ./pick_list
import ./picks { Picks }
import ./planner
import ./roster { Roster }
import ./schedule { Match, Robot, Schedule }
import ./targets { Targets }
import ./tournament { Tournament }

const robot_count = 30
const rounds = 8

pub fn tournament() -> Tournament {
  var roster = Roster(crew: Crew { robot: robots()[13], scouts: scouts() })
  var targets = Targets { usual: 4 }
  roster.set_schedule(schedule())
  for at in [4, 21] { targets.own[robots()[at]] = 6 }
  planner.fill_gaps(edit roster, targets)
  roster.play_through(18)

  // A real day has its slips.
  for at, watch in copy roster.watches {
    if roster.is_played(watch.number) and at % 9 == 3 {
      roster.set_missed(watch.number, watch.robot, true)
    }
  }

  // The lead noticed this robot too late in the day.
  targets.own[robots()[18]] = 6
  add_reports(edit roster)
  picks = picks_for(roster)
  Tournament { name: "Lakeside Regional", roster, targets, is_sample: true, picks }
}

// Two notes for each rating, from 1 up.
const notes: List<List<Text>> = [
  ["Never moved", "Tipped over early"],
  ["Dropped most of its pieces", "Slow to line up"],
  ["Steady, but no climb", "Plays fair defense"],
  ["Quick cycles", "Good driver, and climbed"],
  ["Scored from anywhere", "Flawless autonomous"],
]

// The last match's papers haven't been handed in yet.
fn add_reports(edit roster: Roster) {
  var rng = random.new(3)
  merits = Map.of(robots(), robot => (robot, 2 + rng.below(3)))
  for at, watch in copy roster.watches {
    if watch.number >= roster.played_through or watch.is_missed { continue }
    rating = (merits.get(watch.robot) else panic("it's in the list")) + rng.below(3) - 1
    _ = roster.change_report(watch.id(), :set_rating(rating))
    if at % 3 == 0 {
      _ = roster.change_report(watch.id(), :set_note(notes[rating - 1][at % 2]))
    }
  }
}

fn picks_for(roster: Roster) -> Picks {
  var picks = Picks()
  ranked = pick_list.entries(roster, picks).map(it => it.robot)
  for at in [1, 0, 3] { picks.set_group(ranked[at], :shortlisted) }
  picks.set_group(ranked[24], :do_not_pick)
  picks.set_taken(ranked[1], true)
  picks
}

// Whether the lead has typed names of her own into the sample's crew.
pub fn has_other_names(crew: Crew) -> Bool {
  crew.scouts.map(scout => scout.name) != scouts().map(scout => scout.name)
}

fn scouts() -> List<Scout> {
  [
    Scout { name: "Amara" },
    Scout { name: "Diego", drives: true },
    Scout { name: "Jun", absences: [Absence { duty: :judging, first: 22, last: 25 }] },
    Scout { name: "Noor" },
    Scout { name: "Priya", repairs: true },
    Scout { name: "Theo", drives: true, repairs: true },
  ]
}

fn robots() -> List<Robot> {
  List.filled_by(robot_count, at => "{412 + at * 293 + at * at % 47}")
}

// Each robot plays once in each round, and a match begins every eight minutes from nine o'clock.
fn schedule() -> Schedule {
  var rng = random.new(7), order = robots(), matches = List<Match>()
  for _ in 0..rounds {
    rng.shuffle(edit order)
    for six in order.chunks(6) {
      minutes = 9 * 60 + matches.size * 8
      time = "{(minutes / 60 - 1) % 12 + 1}:{(minutes % 60).zero_pad(2)}"
      matches.push(Match { number: matches.size + 1, time, red: six[..3], blue: six[3..] })
    }
  }

  Schedule { matches }
}
