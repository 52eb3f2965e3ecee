// Finds the parts of one line of a pasted match list. Whether they make a match is for
// match_list.stet to say.
import unicode
import ./schedule { Alliance, Robot }

// What may be written in front of a number, as in Q12 or frc254.
const prefixes: List<Text> = ["QM", "Q", "M", "FRC", "FTC"]

const months: List<Text> = [
  "JANUARY", "FEBRUARY", "MARCH", "APRIL", "MAY", "JUNE", "JULY", "AUGUST", "SEPTEMBER", "OCTOBER",
  "NOVEMBER", "DECEMBER",
]

// The parts of a line that matter: its time, the numbers of its match and its robots, and where it
// says "vs", names a color or has a word that was skipped though it joins two numbers.
pub data PastedLine {
  time: Text,
  has_worded_date: Bool,
  numbers: List<Text> = [],
  vs_places: List<Place> = [],
  colors: List<(Alliance, Place)> = [],
  joined_words: List<(Text, Place)> = [],
}

// How many numbers come between the match's own and a word. It's -1 in front of the match's.
pub type Place = Int

// `upper` is the word in capitals, and `previous` is the one before it, in capitals too.
data Word { pasted: Text, upper: Text, previous: Text }

pub fn parts_of(raw: Str) -> PastedLine {
  words = words_in(raw)
  var line = PastedLine { time: time_in(words), has_worded_date: words.any(ends_worded_date) }
  for word in words {
    if has_clock(word.upper) { line.note_clock(word) } else { line.note_word(word) }
  }

  line
}

fn words_in(raw: Str) -> List<Word> {
  var words = List<Word>()
  for pasted in unicode.split_where(raw, is_separator) {
    if pasted.is_empty() { continue }
    words.push(Word { pasted, upper: pasted.upper_ascii(), previous: words.last()?.upper else "" })
  }

  words
}

// A star marks a surrogate, which is on the field like any other robot.
fn is_separator(c: Char) -> Bool {
  c.is_space() or c is ',' | ';' | '|' | '"' | '*' | '#' | '(' | ')'
}

// The first time of day, with any AM or PM. A later one is when the match ends, or its scores.
fn time_in(words: [Word]) -> Text {
  clock = words.first_where(it => has_clock(it.upper) and is_time_of_day(it.upper)) else return ""
  time = clock.upper
  half = words.first_where(it => it.previous == time and it.upper is "AM" | "PM") else return time
  "{time} {half.upper}"
}

// Whether a word has a clock's figures in it, as 9:05, 9:05A, 9:05-9:12 and 2027-01-08T09:05 do.
// One that begins with a letter, as Q12:25 does, is a label and then a robot.
fn has_clock(word: Str) -> Bool {
  (before, some(after)) = word.cut(':') else return false
  not (before.bytes.first() is some('A'..='Z'))
    and leading_digits(before.bytes.reversed()) is 1 | 2
    and leading_digits(after) == 2
}

fn leading_digits(bytes: [u8]) -> Size {
  bytes.find_where(byte => not byte.is_digit()) else bytes.size
}

// A timestamp isn't kept, since it may be in another time zone.
fn is_time_of_day(word: Str) -> Bool {
  (before, some(after)) = word.cut(':') else return false
  before.parse_digits(10) is some(0..=23) and after.first_bytes(2).parse_digits(10) is some(0..=59)
}

fn ends_worded_date(word: Word) -> Bool {
  is_date(word.previous, word.upper) or is_date(word.upper, word.previous)
}

fn is_date(day: Str, month: Str) -> Bool {
  name = month.strip_suffix(".") else month
  day.parse_digits(10) is some(1..=31) and name.size >= 3 and months.any(it => it.starts_with(name))
}

// A clock's figures give no robot, though they may be two that a colon has joined.
fn PastedLine.note_clock(edit self, word: Word) {
  @note_sides(word.upper)
  @joined_words.push((word.pasted, @place()))
}

fn PastedLine.note_word(edit self, word: Word) {
  names_a_field = word.previous == "FIELD"

  // A colon may follow the match's number or a color, as in "Q12: 254" or "Red:254".
  for part in word.upper.split(':') {
    @note_sides(part)
    if joins_numbers(part) { @joined_words.push((word.pasted, @place())) }
    if names_a_field { continue }
    if read_robot(part.strip_suffix(".") else part) is some(number) { @numbers.push(number) }
  }
}

fn PastedLine.place(self) -> Place { @numbers.size - 1 }

// A word counts with anything but letters round it, as in "VS.", "BLUE1" or "RED/BLUE".
fn PastedLine.note_sides(edit self, part: Str) {
  place = @place()
  for letters in unicode.split_where(part, c => not unicode.is_letter(c)) {
    match letters {
      "VS" => @vs_places.push(place)
      "RED" => @colors.push((:red, place))
      "BLUE" => @colors.push((:blue, place))
      else => {}
    }
  }
}

// Whether marks or "VS" join two numbers in a word, as in 971/118, 88-102 or FRC971VS.FRC118.
fn joins_numbers(part: Str) -> Bool {
  spaced = part.replace("VS", " ")
  pieces = unicode.split_where(spaced, c => not unicode.is_letter(c) and not c.is_digit())
  pieces.count(piece => read_robot(piece) is not none) >= 2
}

// Reads a team's number in the form that the schedule has, so that "frc0254" is "254".
pub fn read_robot(word: Str) -> Robot? {
  upper = unicode.trim(word).upper_ascii()
  bare = prefixes.filter_map(prefix => upper.strip_prefix(prefix).map(rest => Text(rest))).first()
    else upper
  has_letter = bare.bytes.last() is some('A'..='Z')
  digit_count = if has_letter { bare.size - 1 } else { bare.size }
  number = try bare.first_bytes(digit_count).parse_digits(10)
  "{number}{bare[digit_count..]}"
}

// Where a line names one color after the other.
pub fn PastedLine.color_changes(self) -> List<Place> {
  var places = List<Place>()
  for at in 1..@colors.size {
    if @colors[at].0 != @colors[at - 1].0 { places.push(@colors[at].1) }
  }

  places
}
