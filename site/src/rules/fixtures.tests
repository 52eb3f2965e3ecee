// Small tournaments for the rules' tests.
import ./crew { Scout, ScoutId }
import ./roster { Roster }
import ./schedule { Match, Schedule }

pub const ana: ScoutId = 0
pub const ben: ScoutId = 1
pub const cal: ScoutId = 2

// Each line is a match, in which each letter is a robot. The first robot is red, and U is ours.
pub fn schedule_of(lines: [Str]) -> Schedule {
  var matches = List<Match>()
  for at, line in lines {
    robots = line.bytes.map(letter => "{Char(letter)}")
    matches.push(Match { number: at + 1, red: robots[..1], blue: robots[1..] })
  }

  Schedule { matches }
}

// Ana and Ben only scout. Cal drives, and has no need to queue.
pub fn roster_of(lines: [Str]) -> Roster {
  var roster = Roster()
  roster.set_schedule(schedule_of(lines))
  roster.change_crew(crew => {
    crew.robot = "U"
    crew.queue_margin = 0
    crew.scouts = [
      Scout { name: "Ana" },
      Scout { name: "Ben" },
      Scout { name: "Cal", drives: true },
    ]
  })

  roster
}
