// A scout's day, match by match.
import ./crew { Duty, ScoutId }
import ./roster { Roster, Watch }
import ./schedule { Alliance, Match, Robot }

// `position` counts from 1 within the alliance, as the field's driver stations do.
pub data Sighting { robot: Robot, alliance: Alliance, position: Int, is_missed: Bool }

pub type Job = watch(Sighting) | duty(Duty) | free

pub data Line { key number: Int, time: Text, job: Job }

pub fn card_of(roster: Roster, scout: ScoutId, matches: [Match]) -> List<Line> {
  claim result.size == matches.size
  claim every at, game in matches {
    result[at].number == game.number and result[at].job == job_in(roster, scout, game)
  }

  matches.map(game => Line {
    number: game.number,
    time: game.time,
    job: job_in(roster, scout, game),
  })
}

fn job_in(roster: Roster, scout: ScoutId, game: Match) -> Job {
  // The card names a robot exactly when the roster has this scout on it.
  claim every watch in roster.watches {
    if watch.number == game.number and watch.scout == scout {
      result is :watch(it) and it.robot == watch.robot and it.is_missed == watch.is_missed
    }
  }

  claim if result is :watch(it) {
    roster.watches.has(Watch {
      number: game.number,
      robot: it.robot,
      scout,
      is_missed: it.is_missed,
    })
  }

  if roster.watch_by(game.number, scout) is some(watch) { return :watch(sighting_of(watch, game)) }
  if roster.crew.duty(roster.schedule, scout, game.number) is some(duty) {
    :duty(duty)
  } else {
    :free
  }
}

fn sighting_of(watch: Watch, game: Match) -> Sighting {
  alliance = game.alliance_of(watch.robot)
  at = game.robots_of(alliance).find(watch.robot) else panic("a watched robot is playing")
  Sighting { robot: watch.robot, alliance, position: at + 1, is_missed: watch.is_missed }
}

pub fn Sighting.station(self) -> Text { "{@alliance.label} {@position}" }

pub fn Job.text(self) -> Text {
  match self {
    :watch(it) => "{if it.is_missed { "Missed" } else { "Watch" }} {it.robot} ({it.station()})"
    :duty(duty) => duty.label
    :free => "Free"
  }
}

// A card as a message for the team's chat.
pub fn as_text(name: Str, lines: [Line]) -> Text {
  rows = lines.map(line => {
    time = if line.time.is_empty() { "" } else { " at {line.time}" }
    "Q{line.number}{time}: {line.job.text()}"
  })

  "{name}'s scouting card\n{rows.join("\n")}"
}
