// The tournament's match list. `match` is a keyword, so a variable that holds one is called `game`.
import json { Json }
import ./lists { has_no_repeats }

// A robot goes by its team's number. That's text, since some leagues have numbers such as 1234A.
pub type Robot = Text

pub type MatchNumber = Int where 1 <= it <= 9999

pub table Alliance | label: Str {
  red              | "Red"
  blue             | "Blue"
}

// `time` is as it was pasted, and is empty if the list gave none.
pub data Match is Json {
  key number: MatchNumber,
  time: Text = "",
  red: List<Robot>,
  blue: List<Robot>,
}

pub fn Match.has(self, robot: Str) -> Bool { @red.has(robot) or @blue.has(robot) }

pub fn Match.robots(self) -> List<Robot> {
  claim every robot: Robot { result.has(robot) == @has(robot) }

  @red + @blue
}

pub fn Match.robots_of(self, alliance: Alliance) -> List<Robot> {
  if alliance == :red { @red } else { @blue }
}

pub fn Match.alliance_of(self, robot: Str) -> Alliance {
  if @red.has(robot) { :red } else { :blue }
}

// The matches are in the order of their numbers, and no two share one.
pub data Schedule is Json { matches: List<Match> = [] } where is_in_order(matches)

fn is_in_order(matches: [Match]) -> Bool {
  claim result == every later in 0..matches.size {
    every earlier in 0..later { matches[earlier].number < matches[later].number }
  }

  for at in 1..matches.size {
    if matches[at - 1].number >= matches[at].number { return false }
  }

  true
}

// Puts the matches in order. Returns none if two have the same number.
pub fn Schedule.sorted(matches: [Match]) -> Schedule? {
  claim if result is some(schedule) { is_permutation(schedule.matches, matches) }

  in_order = matches.sorted_by(game => game.number)
  if is_in_order(in_order) { Schedule { matches: in_order } } else { none }
}

pub fn Schedule.get(self, number: Int) -> Match? {
  @matches.first_where(game => game.number == number)
}

pub fn Schedule.is_playing(self, robot: Str, number: Int) -> Bool {
  claim result == any game in @matches { game.number == number and game.has(robot) }

  @matches.any(game => game.number == number and game.has(robot))
}

pub spec fn Schedule.has(self, robot: Str) -> Bool {
  any game in @matches { game.has(robot) }
}

// Every robot that plays, with shorter numbers first, so that 99 comes before 100.
pub fn Schedule.robots(self) -> List<Robot> {
  claim every robot: Robot { result.has(robot) == @has(robot) }
  claim has_no_repeats(result)

  var robots = List<Robot>()
  for game in @matches { add_new(edit robots, game.robots()) }

  robots.sorted_by(robot => (robot.size, robot[..]))
}

fn add_new(edit robots: List<Robot>, more: [Robot]) {
  claim every robot in old robots { robots.has(robot) }
  claim every robot in more { robots.has(robot) }
  claim every robot in robots { (old robots).has(robot) or more.has(robot) }
  claim if has_no_repeats(old robots) { has_no_repeats(robots) }

  for robot in more {
    if not robots.has(robot) { robots.push(robot) }
  }
}
