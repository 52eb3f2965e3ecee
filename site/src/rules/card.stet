// A scout's day, match by match.
import ./crew { Duty, ScoutId }
import ./roster { Roster, Watch }
import ./schedule { Alliance, Match, Robot }

// `position` counts from 1 within the alliance, as the field's driver stations do. A scout who is
// down for a miss in a match to come may have a `duty` then too.
pub data Sighting { robot: Robot, alliance: Alliance, position: Int, is_missed: Bool, duty: Duty? }

pub type Job = watch(Sighting) | duty(Duty) | free

pub data Line { key number: Int, time: Text, job: Job }

pub fn card_of(roster: Roster, scout: ScoutId, matches: [Match]) -> List<Line> {
  claim result.size == matches.size
  claim every at, game in matches {
    result[at] == Line { number: game.number, time: game.time, job: job_in(roster, scout, game) }
  }

  matches.map(game => Line {
    number: game.number,
    time: game.time,
    job: job_in(roster, scout, game),
  })
}

fn job_in(roster: Roster, scout: ScoutId, game: Match) -> Job {
  // The card names a robot exactly when the roster has this scout on it.
  claim every watch in roster.watches {
    if watch.number == game.number and watch.scout == scout {
      result is :watch(it) and it.robot == watch.robot and it.is_missed == watch.is_missed
    }
  }

  claim if result is :watch(it) {
    any watch in roster.watches {
      watch.is_at(game.number, it.robot)
        and watch.scout == scout
        and watch.is_missed == it.is_missed
    }
  }

  // The station is where that robot stands.
  claim if result is :watch(it) {
    side = if it.alliance == :red { game.red } else { game.blue }
    1 <= it.position <= side.size and side[it.position - 1] == it.robot
  }

  // With no robot, it has their duty, and says that they're free only if they have none.
  spec needed_for = roster.crew.duty(roster.schedule, scout, game.number)
  claim if result is :duty(it) { needed_for == it }
  claim if result is :free { needed_for is none }

  // Whatever else it says, a card leaves out no duty that's still to come, and makes none up.
  claim if game.number > roster.played_through { result.told_duty() == needed_for }
  claim if game.number <= roster.played_through and result is :watch(it) { it.duty is none }

  duty = roster.crew.duty(roster.schedule, scout, game.number)
  if roster.watch_by(game.number, scout) is some(watch) {
    return :watch(sighting_of(watch, game, if roster.is_played(game.number) { none } else { duty }))
  }

  if duty is some(reason) { :duty(reason) } else { :free }
}

fn sighting_of(watch: Watch, game: Match, duty: Duty?) -> Sighting {
  alliance = game.alliance_of(watch.robot)
  at = game.robots_of(alliance).find(watch.robot) else panic("a watched robot is playing")
  Sighting { robot: watch.robot, alliance, position: at + 1, is_missed: watch.is_missed, duty }
}

pub fn Sighting.station(self) -> Text {
  claim result == if @alliance == :red { "Red {@position}" } else { "Blue {@position}" }

  "{@alliance.label} {@position}"
}

spec fn Job.told_duty(self) -> Duty? {
  match self {
    :watch(it) => it.duty
    :duty(duty) => duty
    :free => none
  }
}

pub fn Job.text(self) -> Text {
  match self {
    :watch(it) => {
      also = it.duty.map(duty => ", {duty.label}") else ""
      "{if it.is_missed { "Missed" } else { "Watch" }} {it.robot} ({it.station()}){also}"
    }
    :duty(duty) => duty.label
    :free => "Free"
  }
}

// A card as a message for the team's chat.
pub fn as_text(name: Str, lines: [Line]) -> Text {
  rows = lines.map(line => {
    time = if line.time.is_empty() { "" } else { " at {line.time}" }
    "Q{line.number}{time}: {line.job.text()}"
  })

  "{name}'s scouting card\n{rows.join("\n")}"
}

// Scouts who follow their cards never double up on a robot, and never skip a duty to watch one.
pub proof fn cards_can_be_followed(roster: Roster, scout: ScoutId, other: ScoutId, game: Match) {
  require roster.schedule.matches.has(game)

  claim if job_in(roster, scout, game) is :watch(mine)
      and job_in(roster, other, game) is :watch(theirs) {
    scout == other or mine.robot != theirs.robot
  }

  claim if job_in(roster, scout, game) is :watch(it) and not it.is_missed {
    game.number <= roster.played_through
      or roster.crew.duty(roster.schedule, scout, game.number) is none
  }
}
