// Reads a match list as it's pasted from an event's site or a spreadsheet, and writes one back.
import unicode
import ./schedule { Alliance, Match, MatchNumber, Robot, Schedule }

pub type Fault =
  | no_number
  | worded_date
  | robot_count(Size)
  | joined_numbers(word: Text)
  | misplaced_vs(after: Int, count: Size)
  | misplaced_color(after: Int, count: Size)
  | zero_robot
  | unlike_the_first(count: Size, expected: Size)
  | repeated_robot(Robot)
  | repeated_match(Int)

pub data Problem { key line_number: Int, fault: Fault }

// `skipped` has the lines that look like headings, so that the lead can see that they were.
pub data Reading { schedule: Schedule, problems: List<Problem>, skipped: List<Text> }

// What may be written in front of a number, as in Q12 or frc254.
const prefixes: List<Text> = ["QM", "Q", "M", "FRC", "FTC"]

const months: List<Text> = [
  "JANUARY", "FEBRUARY", "MARCH", "APRIL", "MAY", "JUNE", "JULY", "AUGUST", "SEPTEMBER", "OCTOBER",
  "NOVEMBER", "DECEMBER",
]

// The parts of a line that matter: its time, the numbers of its match and its robots, and where it
// says "vs", names a color or has a word that was skipped though it joins two numbers.
data Line {
  time: Text = "",
  numbers: List<Text> = [],
  has_worded_date: Bool = false,
  vs_places: List<Place> = [],
  colors: List<(Alliance, Place)> = [],
  joined_words: List<(Text, Place)> = [],
}

// How many numbers come between the match's own and a word. It's -1 in front of the match's.
type Place = Int

pub fn read(text: Str) -> Reading {
  // No team is numbered 0, so that would be a score in a robot's place.
  claim every game in result.schedule.matches { not game.has("0") }

  var matches = List<Match>(), problems = List<Problem>(), skipped = List<Text>()
  var headed_first = Alliance.red
  for at, raw in text.lines() {
    if unicode.trim(raw).is_empty() { continue }
    line = parts_of(raw)
    if is_heading(line) {
      skipped.push(unicode.trim(raw))
      if not line.color_changes().is_empty() { headed_first = line.colors[0].0 }
      continue
    }

    game = match_in(line, matches, headed_first) catch fault {
      problems.push(Problem { line_number: at + 1, fault })
      continue
    }

    matches.push(game)
  }

  schedule = Schedule.sorted(matches) else panic("match_in refuses a repeated number")
  Reading { schedule, problems, skipped }
}

pub fn write(schedule: Schedule) -> Text {
  lines = schedule.matches.map(game => {
    time = if game.time.is_empty() { "" } else { "{game.time}  " }
    "Q{game.number}  {time}{game.red.join(" ")}  vs  {game.blue.join(" ")}"
  })

  lines.join("\n")
}

// Reads a team's number in the form that the schedule has, so that "frc0254" is "254".
pub fn read_robot(word: Str) -> Robot? {
  upper = unicode.trim(word).upper_ascii()
  bare = prefixes.filter_map(prefix => upper.strip_prefix(prefix).map(rest => Text(rest))).first()
    else upper
  has_letter = bare.bytes.last() is some('A'..='Z')
  digit_count = if has_letter { bare.size - 1 } else { bare.size }
  number = try bare.first_bytes(digit_count).parse_digits(10)
  "{number}{bare[digit_count..]}"
}

// The numbers that are missing between the list's first match and its last, as runs.
pub fn gaps(schedule: Schedule) -> List<(Int, Int)> {
  var runs = List<(Int, Int)>()
  for at in 1..schedule.matches.size {
    (before, after) = (schedule.matches[at - 1].number, schedule.matches[at].number)
    if after - before > 1 { runs.push((before + 1, after - 1)) }
  }

  runs
}

// The robots that play just once in a list where others play often. They're likely to be typing
// mistakes, or scores that were taken for robots.
pub fn strays(schedule: Schedule) -> List<Robot> {
  counts =
    Map.of(schedule.robots(), robot => (robot, schedule.matches.count(game => game.has(robot))))
  if counts.all((_, count) => count < 4) { return [] }
  counts.keys().filter(robot => counts.get(robot) == 1)
}

fn parts_of(raw: Str) -> Line {
  var line = Line {}, previous = ""
  for word in unicode.split_where(raw, is_separator) {
    if word.is_empty() { continue }
    upper = word.upper_ascii()
    if is_date(previous, upper) or is_date(upper, previous) { line.has_worded_date = true }
    is_time = has_clock(upper)
    if is_time {
      // A later one is when the match ends, or its scores.
      if line.time.is_empty() and is_time_of_day(upper) { line.time = upper }
    } else if upper is "AM" | "PM" {
      if not line.time.is_empty() and line.time == previous { line.time += " {upper}" }
    }

    // A colon may follow the match's number or a color, as in "Q12: 254" or "Red:254".
    for part in upper.split(':') {
      line.note_sides(part)
      if is_time or joins_numbers(part) { line.joined_words.push((word, line.place())) }
      if is_time or previous == "FIELD" { continue }
      if read_robot(part.strip_suffix(".") else part) is some(number) { line.numbers.push(number) }
    }

    previous = upper
  }

  line
}

fn Line.place(self) -> Place { @numbers.size - 1 }

// Whether marks or "VS" join two numbers in a word, as in 971/118, 88-102 or FRC971VS.FRC118.
fn joins_numbers(part: Str) -> Bool {
  spaced = part.replace("VS", " ")
  pieces = unicode.split_where(spaced, c => not unicode.is_letter(c) and not c.is_digit())
  pieces.count(piece => read_robot(piece) is not none) >= 2
}

// A word counts with anything but letters round it, as in "VS.", "BLUE1" or "RED/BLUE".
fn Line.note_sides(edit self, part: Str) {
  place = @place()
  for letters in unicode.split_where(part, c => not unicode.is_letter(c)) {
    match letters {
      "VS" => @vs_places.push(place)
      "RED" => @colors.push((:red, place))
      "BLUE" => @colors.push((:blue, place))
      else => {}
    }
  }
}

// Where a line names one color after the other.
fn Line.color_changes(self) -> List<Place> {
  var places = List<Place>()
  for at in 1..@colors.size {
    if @colors[at].0 != @colors[at - 1].0 { places.push(@colors[at].1) }
  }

  places
}

fn Line.first_color(self, middle: Place, headed_first: Alliance) -> Alliance {
  if @colors.is_empty() { return headed_first }
  opens_with_blue = @colors.any(((color, place)) => color == :blue and place <= 0)
  if opens_with_blue and @colors.has((:red, middle)) { :blue } else { :red }
}

// A star marks a surrogate, which is on the field like any other robot.
fn is_separator(c: Char) -> Bool {
  c.is_space() or c is ',' | ';' | '|' | '"' | '*' | '#' | '(' | ')'
}

// Whether a word has a clock's figures in it, as 9:05, 9:05A, 9:05-9:12 and 2027-01-08T09:05 do.
// One that begins with a letter, as Q12:25 does, is a label and then a robot.
fn has_clock(word: Str) -> Bool {
  (before, some(after)) = word.cut(':') else return false
  not (before.bytes.first() is some('A'..='Z'))
    and leading_digits(before.bytes.reversed()) is 1 | 2
    and leading_digits(after) == 2
}

fn leading_digits(bytes: [u8]) -> Size {
  bytes.find_where(byte => not byte.is_digit()) else bytes.size
}

// A timestamp isn't kept, since it may be in another time zone.
fn is_time_of_day(word: Str) -> Bool {
  (before, some(after)) = word.cut(':') else return false
  before.parse_digits(10) is some(0..=23) and after.first_bytes(2).parse_digits(10) is some(0..=59)
}

fn is_date(day: Str, month: Str) -> Bool {
  name = month.strip_suffix(".") else month
  day.parse_digits(10) is some(1..=31) and name.size >= 3 and months.any(it => it.starts_with(name))
}

// A title has a number or two at most, and the columns' names are such as "Red 1" and "Blue 3".
fn is_heading(line: Line) -> Bool {
  line.numbers.size <= 2 or line.numbers.all(number => number is "1" | "2" | "3")
}

// `headed_first` is the color that came first in the last heading to name both.
fn match_in(line: Line, earlier: [Match], headed_first: Alliance) -> Match {
  claim if succeeds { not result.has("0") }

  if line.has_worded_date { fail Fault.worded_date }
  number = MatchNumber.of(line.numbers[0].to_int() else 0) else fail Fault.no_number

  // A list of results has two scores after its six robots.
  robots = if line.numbers.size == 9 { line.numbers[1..7] } else { line.numbers[1..] }
  if robots.size != 4 and robots.size != 6 { fail Fault.robot_count(robots.size) }

  // Such a word may be the two robots that would make it six.
  if robots.size == 4 and line.joined_words.first_where(it => 0 < it.1 < 4) is some((word, _)) {
    fail Fault.joined_numbers(word)
  }

  if off_middle(line.vs_places, robots.size) is some(place) {
    fail Fault.misplaced_vs(place, robots.size)
  }

  if off_middle(line.color_changes(), robots.size) is some(place) {
    fail Fault.misplaced_color(place, robots.size)
  }

  if robots.has("0") { fail Fault.zero_robot }
  if earlier.first() is some(first) and first.robots().size != robots.size {
    fail Fault.unlike_the_first(robots.size, first.robots().size)
  }

  for at, robot in robots {
    if robots[..at].has(robot) { fail Fault.repeated_robot(robot) }
  }

  if earlier.any(game => game.number == number) { fail Fault.repeated_match(number) }
  half = robots.size / 2
  match line.first_color(half, headed_first) {
    :red => Match { number, time: line.time, red: robots[..half], blue: robots[half..] }
    :blue => Match { number, time: line.time, red: robots[half..], blue: robots[..half] }
  }
}

fn off_middle(places: [Place], robot_count: Size) -> Place? {
  places.first_where(place => 0 < place < robot_count and place != robot_count / 2)
}

pub fn Problem.text(self) -> Text {
  reason = match @fault {
    :no_number => "doesn't begin with a match number"
    :worded_date => "has a date whose numbers could be robots. Leave the date out"
    :robot_count(count) => "has {count} robots after its match number, and needs 4 or 6"
    :joined_numbers(word) => "has “{word}” among its robots, which joins two numbers. Put spaces between robots, and leave any scores out"
    :misplaced_vs(after, count) =>
      "has “vs” after {after} of its {count} robots, and not at their middle. Leave any scores out"
    :misplaced_color(after, count) => "changes color after {after} of its {count} robots, and not at their middle. Leave any scores out"
    :zero_robot => "has 0 as a robot, and no team has that number. Leave any scores out"
    :unlike_the_first(count, expected) => "has {count} robots, but the first match has {expected}"
    :repeated_robot(robot) => "has {robot} twice"
    :repeated_match(number) => "is a second match {number}"
  }

  "Line {@line_number} {reason}."
}
