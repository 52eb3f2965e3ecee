// Reads a match list as it's pasted from an event's site or a spreadsheet, and writes one back.
import unicode
import ./pasted_line { PastedLine, Place, parts_of }
import ./schedule { Alliance, Match, MatchNumber, Robot, Schedule }

pub type Fault =
  | no_number
  | worded_date
  | robot_count(Size)
  | joined_numbers(word: Text)
  | misplaced_vs(after: Int, count: Size)
  | misplaced_color(after: Int, count: Size)
  | zero_robot
  | unlike_the_first(count: Size, expected: Size)
  | repeated_robot(Robot)
  | repeated_match(Int)

pub data Problem { key line_number: Int, fault: Fault }

// `skipped` has the lines that look like headings, so that the lead can see that they were.
pub data Reading { schedule: Schedule, problems: List<Problem>, skipped: List<Text> }

// How many robots a match can have.
const small_match = 4
const large_match = 6

pub fn read(text: Str) -> Reading {
  // No team is numbered 0, so that would be a score in a robot's place.
  claim every game in result.schedule.matches { not game.has("0") }

  var matches = List<Match>(), problems = List<Problem>(), skipped = List<Text>()
  var headed_first = Alliance.red
  for at, raw in text.lines() {
    if unicode.trim(raw).is_empty() { continue }
    line = parts_of(raw)
    if is_heading(line) {
      skipped.push(unicode.trim(raw))
      if not line.color_changes().is_empty() { headed_first = line.colors[0].0 }
      continue
    }

    game = match_in(line, matches, headed_first) catch fault {
      problems.push(Problem { line_number: at + 1, fault })
      continue
    }

    matches.push(game)
  }

  schedule = Schedule.sorted(matches) else panic("match_in refuses a repeated number")
  Reading { schedule, problems, skipped }
}

pub fn write(schedule: Schedule) -> Text {
  lines = schedule.matches.map(game => {
    time = if game.time.is_empty() { "" } else { "{game.time}  " }
    "Q{game.number}  {time}{game.red.join(" ")}  vs  {game.blue.join(" ")}"
  })

  lines.join("\n")
}

// The numbers that are missing between the list's first match and its last, as runs.
pub fn gaps(schedule: Schedule) -> List<(Int, Int)> {
  var runs = List<(Int, Int)>()
  for at in 1..schedule.matches.size {
    (before, after) = (schedule.matches[at - 1].number, schedule.matches[at].number)
    if after - before > 1 { runs.push((before + 1, after - 1)) }
  }

  runs
}

// The robots that play just once in a list where others play often. They're likely to be typing
// mistakes, or scores that were taken for robots.
pub fn strays(schedule: Schedule) -> List<Robot> {
  counts =
    Map.of(schedule.robots(), robot => (robot, schedule.matches.count(game => game.has(robot))))
  if counts.all((_, count) => count < 4) { return [] }
  counts.keys().filter(robot => counts.get(robot) == 1)
}

// A title has a number or two at most, and the columns' names are such as "Red 1" and "Blue 3".
fn is_heading(line: PastedLine) -> Bool {
  line.numbers.size <= 2 or line.numbers.all(number => number is "1" | "2" | "3")
}

// Fails with the line's first fault. `headed_first` is the color that came first in the last
// heading to name both.
fn match_in(line: PastedLine, earlier: [Match], headed_first: Alliance) -> Match {
  claim if succeeds { not result.has("0") }

  number = match_number(line)
  robots = without_scores(line.numbers[1..])
  check_layout(line, robots.size)
  check_robots(robots, earlier)
  check_is_new(number, earlier)

  half = robots.size / 2
  match first_color(line, half, headed_first) {
    :red => Match { number, time: line.time, red: robots[..half], blue: robots[half..] }
    :blue => Match { number, time: line.time, red: robots[half..], blue: robots[..half] }
  }
}

fn match_number(line: PastedLine) -> MatchNumber {
  if line.has_worded_date { fail Fault.worded_date }
  MatchNumber.of(line.numbers[0].to_int() else 0) else fail Fault.no_number
}

// A list of results has two scores after its six robots.
fn without_scores(numbers: [Text]) -> [Text] {
  if numbers.size == large_match + 2 { numbers[..large_match] } else { numbers }
}

// Refuses a line that doesn't plainly have two sides of two or three robots.
fn check_layout(line: PastedLine, count: Size) {
  if count != small_match and count != large_match { fail Fault.robot_count(count) }

  // Among four robots, such a word may be the two that would make them six.
  for (word, place) in line.joined_words {
    if count == small_match and is_among_robots(place, count) { fail Fault.joined_numbers(word) }
  }

  if off_middle(line.vs_places, count) is some(place) { fail Fault.misplaced_vs(place, count) }
  if off_middle(line.color_changes(), count) is some(place) {
    fail Fault.misplaced_color(place, count)
  }
}

fn is_among_robots(place: Place, count: Size) -> Bool { 0 < place < count }

fn off_middle(places: [Place], count: Size) -> Place? {
  places.first_where(place => is_among_robots(place, count) and place != count / 2)
}

fn check_robots(robots: [Robot], earlier: [Match]) {
  if robots.has("0") { fail Fault.zero_robot }
  if earlier.first() is some(first) and first.robots().size != robots.size {
    fail Fault.unlike_the_first(robots.size, first.robots().size)
  }

  for at, robot in robots {
    if robots[..at].has(robot) { fail Fault.repeated_robot(robot) }
  }
}

fn check_is_new(number: MatchNumber, earlier: [Match]) {
  if earlier.any(game => game.number == number) { fail Fault.repeated_match(number) }
}

fn first_color(line: PastedLine, middle: Place, headed_first: Alliance) -> Alliance {
  if line.colors.is_empty() { return headed_first }
  opens_with_blue = line.colors.any(((color, place)) => color == :blue and place <= 0)
  if opens_with_blue and line.colors.has((:red, middle)) { :blue } else { :red }
}

pub fn Problem.text(self) -> Text {
  reason = match @fault {
    :no_number => "doesn't begin with a match number"
    :worded_date => "has a date whose numbers could be robots. Leave the date out"
    :robot_count(count) => "has {count} robots after its match number, and needs 4 or 6"
    :joined_numbers(word) => "has “{word}” among its robots, which joins two numbers. Put spaces between robots, and leave any scores out"
    :misplaced_vs(after, count) =>
      "has “vs” after {after} of its {count} robots, and not at their middle. Leave any scores out"
    :misplaced_color(after, count) => "changes color after {after} of its {count} robots, and not at their middle. Leave any scores out"
    :zero_robot => "has 0 as a robot, and no team has that number. Leave any scores out"
    :unlike_the_first(count, expected) => "has {count} robots, but the first match has {expected}"
    :repeated_robot(robot) => "has {robot} twice"
    :repeated_match(number) => "is a second match {number}"
  }

  "Line {@line_number} {reason}."
}
