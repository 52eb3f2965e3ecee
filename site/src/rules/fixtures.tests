// Small tournaments for the rules' tests.
import ./crew { Scout, ScoutId }
import ./roster { Roster }
import ./schedule { Match, Schedule }

pub const ana: ScoutId = 0
pub const ben: ScoutId = 1
pub const cal: ScoutId = 2

// Each line is a match, in which each letter is a robot. The first robot is red, and U is ours.
pub fn schedule_of(lines: [Str]) -> Schedule {
  var matches = List<Match>()
  for at, line in lines {
    robots = line.bytes.map(letter => "{Char(letter)}")
    matches.push(Match { number: at + 1, red: robots[..1], blue: robots[1..] })
  }

  Schedule { matches }
}

// Ana and Ben only scout. Cal drives, and has no need to queue.
pub fn roster_of(lines: [Str]) -> Roster {
  var roster = Roster()
  roster.set_schedule(schedule_of(lines))
  roster.change_crew(crew => {
    crew.robot = "U"
    crew.queue_margin = 0
    crew.scouts = [
      Scout { name: "Ana" },
      Scout { name: "Ben" },
      Scout { name: "Cal", drives: true },
    ]
  })

  roster
}

// Each watch as its match, robot and scout, such as "1A Ana".
pub fn listed(roster: Roster) -> List<Text> {
  roster.watches.map(it => "{it.number}{it.robot} {roster.name_of(it.scout)}").sorted()
}

// With so few matches, robots and scouts, generated steps often meet the same watch.
pub type Few = Size where it <= 2

// Robot A, B or C in match 1, 2 or 3.
pub data Spot { game: Few, letter: Few }

pub fn Spot.number(self) -> Int { @game + 1 }

pub fn Spot.robot(self) -> Text { "ABC"[@letter..@letter + 1] }

// A list that has every Spot, and two revisions of it.
pub const lists: List<List<Str>> = [["ABC", "ABC", "ABCU"], ["ABCU", "AC", "BC"], ["CB", "ABCU"]]
