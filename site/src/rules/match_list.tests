import ./pasted_line { read_robot }

fn problems_in(lines: [Str]) -> List<Text> { read(lines.join("\n")).problems.map(it => it.text()) }

test "the usual ways to write a match are all read" {
  for line in [
    "12 254 1678 971 118 148 33",
    "Q12: 254, 1678, 971 vs 118, 148, 33",
    "Q12:254,1678,971,118,148,33",
    "Quals 12\t254\t1678*\t971\t118\t148\t33\t88\t102",
    "qm12,frc254,frc1678,frc971,frc118,frc148,frc0033",
    `"Match #12","254","1678","971","118","148","33"`,
    "12. Red 254 1678 971 | Blue 118 148\u{a0}33\r",
  ] {
    expect write(read(line).schedule) == "Q12  254 1678 971  vs  118 148 33"
  }
}

test "a time is kept, and a date or a field's number isn't taken for a robot" {
  text = "Qualification 3\tFri 3/8 - 9:05 am\tField 2\t1234a\t99B\t7\t8"
  expect read(text).schedule.matches
    == [Match { number: 3, time: "9:05 AM", red: ["1234A", "99B"], blue: ["7", "8"] }]
}

test "no piece of a time is taken for a robot" {
  for (pasted, kept) in [
    ("9:05a", "9:05A  "), ("9:05-9:12", "9:05-9:12  "), ("2027-01-08T09:05:00", ""),
  ] {
    expect write(read("Q1 {pasted} 254 1678 971 118 148 33").schedule)
      == "Q1  {kept}254 1678 971  vs  118 148 33"
  }
}

test "a date in words is refused, since its day and year could be robots" {
  expect problems_in(["Q1 Jan 8, 2027 9:05 254 1678 971 118 148 33"])
    == ["Line 1 has a date whose numbers could be robots. Leave the date out."]
}

test "a score doesn't take the time's place" {
  expect read("1 9:05 11 12 13 14 15 16 12:10\n2 11 12 13 14 15 16 45:12").schedule.matches
      .map(it => it.time)
    == ["9:05", ""]
}

test "six numbers after a match's number are always six robots" {
  expect write(read("Q1 10 20 30 40 88 102").schedule) == "Q1  10 20 30  vs  40 88 102"
}

test "blue comes first if the line says so, or says nothing under a heading that does" {
  expect write(read("Q1 Blue 118 148 33 Red 254 1678 971").schedule)
    == "Q1  254 1678 971  vs  118 148 33"
  text = "Match Blue 1 Blue 2 Red 1 Red 2\nQ1 10 20 30 40\nQ2 red 10 30 blue 20 40"
  expect write(read(text).schedule) == "Q1  30 40  vs  10 20\nQ2  10 30  vs  20 40"
}

test "a line is refused if its sides part anywhere but at the middle of its robots" {
  lines = [
    "Q1 254 1678 971 85 vs 118 148 33 72",
    "Q1 Red 254 1678 971 85 Blue 118 148 33 72",
    "Q1 10 20 vs 30 40 85 72",
  ]
  expect problems_in(lines) == [
    "Line 1 has “vs” after 4 of its 6 robots, and not at their middle. Leave any scores out.",
    "Line 2 changes color after 4 of its 6 robots, and not at their middle. Leave any scores out.",
    "Line 3 has “vs” after 2 of its 6 robots, and not at their middle. Leave any scores out.",
  ]
}

test "a line isn't read as four robots if a word among them joins two numbers" {
  (before, word, after) = each(
    ("254 1678", "971/118", "148 33"),
    ("254 1678", "971-118", "148 33"),
    ("254 1678", "971vs118", "148 33"),
    ("10 20", "88-102", "30 40"),
  )
  expect problems_in(["Match list", "Q1 {before} {word} {after}"]) == [
    "Line 2 has “{word}” among its robots, which joins two numbers. Put spaces between robots, and leave any scores out.",
  ]
}

test "such a word is skipped before the robots, after them, or among six" {
  for line in ["Q1 1/8 9:00 10 20 vs. 30 40 88-102", "Q1 Red1 10 Red2 20 Blue1 30 Blue2 40"] {
    expect write(read(line).schedule).ends_with("  10 20  vs  30 40")
  }

  expect write(read("Q1 254 1678 971 88-102 118 148 33").schedule)
    == "Q1  254 1678 971  vs  118 148 33"
}

test "a line is refused if it would have 0 as a robot" {
  heading = each("", "Match Red 1 Red 2 Red 3 Red Score Blue 1 Blue 2 Blue 3 Blue Score")
  line = each("Q1 254 1678 971 0 118 148 33 0", "Q1 10 20 vs 30 0", "Q1 10 20 00 30 40 frc0")
  expect problems_in([heading, line])
    == ["Line 2 has 0 as a robot, and no team has that number. Leave any scores out."]
}

test "two scores after six robots may be 0" {
  expect write(read("Q1 254 1678 971 118 148 33 0 0").schedule)
    == "Q1  254 1678 971  vs  118 148 33"
}

test "words that come after the robots change nothing" {
  for rest in ["85 72 Red", "85 vs 72 Blue", "Blue 72 Red 85"] {
    expect write(read("Q1 254 1678 971 vs 118 148 33 {rest}").schedule)
      == "Q1  254 1678 971  vs  118 148 33"
  }
}

test "headings are skipped, and said to be" {
  header = "Match Red 1 Red 2 Red 3 Blue 1 Blue 2 Blue 3"
  reading = read("2027 Lakeside Regional\n{header}\n\n2 5 6 7 8\nLunch 12:00\n1 5 6 7 8")
  expect reading.skipped == ["2027 Lakeside Regional", header, "Lunch 12:00"]
  expect reading.schedule.matches.map(game => game.number) == [1, 2]
  expect reading.problems.is_empty()
}

test "each faulty line is named" {
  lines = [
    "1 11 12 13 14 15 16",
    "",
    "2 11 12 13 14 15",
    "3 11 12 13 14",
    "4 11 12 13 14 15 011",
    "1 21 22 23 24 25 26",
    "0 11 12 13 14 15 16",
    "12A 11 12 13 14 15 16",
  ]
  expect problems_in(lines) == [
    "Line 3 has 5 robots after its match number, and needs 4 or 6.",
    "Line 4 has 4 robots, but the first match has 6.",
    "Line 5 has 11 twice.",
    "Line 6 is a second match 1.",
    "Line 7 doesn't begin with a match number.",
    "Line 8 doesn't begin with a match number.",
  ]
}

test "missing matches are found" {
  expect gaps(read("2 5 6 7 8\n3 5 6 7 8\n5 5 6 7 8\n9 5 6 7 8").schedule) == [(4, 4), (6, 8)]
}

test "a robot that plays once is a stray, unless the list is too short to tell" {
  three = "1 5 6 7 8\n2 5 6 7 8\n3 5 6 7 88"
  expect strays(read(three).schedule).is_empty()
  expect strays(read("{three}\n4 5 6 7 8").schedule) == ["88"]
}

test "every line of any text is a match, a problem, a heading or blank" (text: Text) {
  reading = read(text)
  lines = text.lines().count(line => not unicode.trim(line).is_empty())
  expect reading.schedule.matches.size + reading.problems.size + reading.skipped.size == lines
}

type Drawn { number: MatchNumber, first_robot: u16, has_time: Bool }

test "a list that's written reads back the same" (drawn: List<Drawn>, is_small: Bool) {
  var matches = List<Match>()
  for it in drawn {
    if matches.any(game => game.number == it.number) { continue }
    half = if is_small { 2 } else { 3 }
    red = List.filled_by(half, at => "{Int(it.first_robot) + 1 + at}")
    blue = red.map(robot => "{robot}B")
    matches.push(Match {
      number: it.number,
      time: if it.has_time { "9:05 AM" } else { "" },
      red,
      blue,
    })
  }

  schedule = Schedule.sorted(matches) else panic("no repeats")
  expect read(write(schedule)) == Reading { schedule, problems: [], skipped: [] }
}

// H and M stand for an hour and its minutes.
const times: List<Text> = [
  "", "H:M", "H:M:30", "H:M:30.000", "H:M am", "H:Mpm", "H:Ma", "H:Mp", "H:Ma.m.", "H:M p.m.",
  "H:M.", "H:Mh", "H:M-H:M", "H:M–H:M", "H:M AM - H:M PM", "[H:M]", "~H:M", "2027-01-08TH:M:00",
  "2027-01-08TH:M:00Z", "2027-01-08TH:M:00-05:00",
]

const dates: List<Text> = ["", "Fri", "1/8", "1/8/2027", "2027-01-08", "8.1.2027", "8-Jan-27"]
const worded_dates: List<Text> = ["Jan 8", "Jan. 8, 2027", "8 January 2027", "Sat 18 Sept 27"]

type Pasted {
  number: MatchNumber,
  first_robot: u8,
  is_small: Bool,
  hour: u8,
  minute: u8,
  place: u8,
}

fn Pasted.robots(self) -> List<Robot> {
  List.filled_by(if @is_small { 4 } else { 6 }, at => "{Int(@first_robot) + 1 + at * 7}")
}

// The date and the time go before the match's number, after it, or after the robots.
fn Pasted.line(self, date: Str, time: Str) -> Text {
  clock = time.replace("H:M", "{@hour % 24}:{Int(@minute % 60).zero_pad(2)}")
  var columns: List<Text> = ["Q{@number}", @robots().join(" ")]
  columns.insert(@place % 3, "{date} {clock}")
  columns.join("\t")
}

test "whatever its date and time, a line gives its own robots or is refused" (pasted: Pasted) {
  for time in times {
    for date in dates {
      found = read(pasted.line(date, time)).schedule.matches.map(it => (it.number, it.robots()))
      expect found == [(pasted.number, pasted.robots())]
    }

    for date in worded_dates { expect read(pasted.line(date, time)).problems.size == 1 }
  }
}

// Each of these says which color comes first, if it names both.
const headings: List<(Text, Alliance?)> = [
  ("Match Red 1 Red 2 Blue 1 Blue 2", :red),
  ("Match,Field,Blue1,Blue2,Red1,Red2", :blue),
  ("Blue/Red", :blue),
  ("Blue Ridge Regional", none),
  ("Bluebell Open, Redwood City", none),
  ("Lunch", none),
]

// A and B stand for the two alliances in their order, and 1st and 2nd for their colors.
const layouts: List<Text> = [
  "Q# A B",
  "Q# A vs B",
  "Q# 1st A 2nd B",
  "Q# 1st: A vs. 2nd: B",
  "Q#:1st:A 2nd:B",
  "1st Q# A | 2nd B",
  "Q# [1st] A [2nd] B 2nd",
  "Q# 1st A 1st vs 2nd B 2nd",
]

type Casing = mixed | upper | lower

fn Casing.of(self, text: Str) -> Text {
  match self {
    :mixed => text
    :upper => text.upper_ascii()
    :lower => text.lower_ascii()
  }
}

type Row = heading(u8) | game(layout: u8, first: Alliance, first_robot: u8)

test "each robot is at the station that its line, or else the last heading, gives it" (
  rows: List<Row>,
  is_small: Bool,
  casing: Casing,
) {
  var lines = List<Text>(), matches = List<Match>(), headed_first = Alliance.red
  for row in rows {
    match row {
      :heading(at) => {
        (text, first) = headings[Int(at) % headings.size]
        lines.push(text)
        headed_first = first else headed_first
      }
      :game(at, named_first, first_robot) => {
        red = List.filled_by(if is_small { 2 } else { 3 }, seat => "{Int(first_robot) + 4 + seat}")
        game = Match { number: matches.size + 1, red, blue: red.map(robot => "{robot}00") }
        layout = layouts[Int(at) % layouts.size]
        first = if layout.contains("1st") { named_first } else { headed_first }
        second = if first == :red { Alliance.blue } else { :red }
        numbers = layout
          .replace("#", "{game.number}")
          .replace("A", game.robots_of(first).join(" "))
          .replace("B", game.robots_of(second).join(" "))
        lines.push(numbers.replace("1st", first.label).replace("2nd", second.label))
        matches.push(game)
      }
    }
  }

  reading = read(casing.of(lines.join("\n")))
  expect reading.problems.is_empty() and reading.schedule.matches == matches
}

test "wherever a line's sides part, it's refused just if that's among its robots and off their middle" {
  (robot_count, score_count) = each((4, 0), (6, 0), (6, 2))
  (opening, parting) = each(("", "vs"), ("Red", "Blue"), ("Blue", "Red"), ("Red", "vs Blue"))
  for at in 0..=robot_count + score_count {
    var words = List.filled_by(robot_count + score_count, seat => "{10 + seat}")
    words.insert(at, parting)
    for casing in Casing.all {
      reading = read(casing.of("Q1 {opening} {words.join(" ")}"))
      is_refused = 0 < at < robot_count and 2 * at != robot_count
      expect reading.problems.size == Int(is_refused)
      expect reading.schedule.robots().size == if is_refused { 0 } else { robot_count }
    }
  }
}

// Every ASCII mark, some others, and the ways to write "vs".
fn joins() -> List<Text> {
  marks = List
    .filled_by(94, at => u8(33 + at))
    .filter(byte => byte is not '0'..='9' | 'a'..='z' | 'A'..='Z')
  marks.map(byte => "{Char(byte)}") + ["–", "—", "·", "×", "//", "vs", "VS", "Vs.", "-vs-"]
}

// # stands for a team's number.
const spellings: List<Text> = ["#", "frc#", "#A", "0#"]

test "however two of its inner robots are joined, a line gives all six or is refused" (
  first_robot: u8,
  spelling: u8,
) {
  words = List.filled_by(6, seat => {
    spellings[Int(spelling) % spellings.size].replace("#", "{Int(first_robot) + 4 + seat}")
  })

  for join in joins() {
    for at in 2..=4 {
      reading = read("Q1 {words[..at].join(" ")}{join}{words[at..].join(" ")}")
      if reading.problems.is_empty() {
        expect reading.schedule.matches.map(it => it.robots()) == [words.filter_map(read_robot)]
      }
    }
  }
}

test "a date, a time or a score is refused just if it's between the first and last of four robots" {
  word = each("1/8", "2027-01-08", "9:05", "9:05am", "88-102", "[88–102]", "88vs102")
  robots = List.filled_by(each(4, 6), seat => "{10 + seat}")
  for at in 0..=robots.size {
    reading = read("Q1 {robots[..at].join(" ")} {word} {robots[at..].join(" ")}")
    is_among = 0 < at < robots.size
    if is_among and robots.size == 4 {
      expect reading.problems.map(it => it.text().contains("“{word}”")) == [true]
    } else if is_among and word.contains("vs") and at != 3 {
      expect reading.problems.map(it => it.fault) == [:misplaced_vs(at, 6)]
    } else {
      expect reading.schedule.matches.map(it => it.robots()) == [robots]
    }
  }
}

test "a mark that only ever parts two numbers loses no robot, and isn't refused" {
  mark = each(",", ";", "|", ":")
  expect write(read("Q1 100 200{mark}300 400").schedule) == "Q1  100 200  vs  300 400"
}

test "wherever an unplayed line has its two scores, it gives its own robots or is refused" {
  robots = List.filled_by(each(4, 6), seat => "{10 + seat}")
  zero = each("0", "00", "0.", "(0)")
  for first in 0..=robots.size {
    for second in first..=robots.size {
      words = robots[..first] + [zero] + robots[first..second] + [zero] + robots[second..]
      reading = read("Q1 {words.join(" ")}")
      if first == 6 {
        expect reading.schedule.matches.map(it => it.robots()) == [robots]
      } else {
        expect reading.problems.map(it => it.text().ends_with("Leave any scores out.")) == [true]
      }
    }
  }
}

test "the lists that the README says are misread are read as it says" {
  (pasted, read_as) = each(
    ("Q1 254/1678 971 118 148 33", "Q1  971 118  vs  148 33"),
    ("Q1 254 1678 971 85 118 148 33 72", "Q1  254 1678 971  vs  85 118 148"),
    ("Match Red 1 Blue 1 Red 2 Blue 2\nQ1 10 20 30 40", "Q1  10 20  vs  30 40"),
  )
  expect write(read(pasted).schedule) == read_as
}
