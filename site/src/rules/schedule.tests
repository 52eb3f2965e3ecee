fn game(number: Int, red: Str, blue: Str) -> Match { Match { number, red: [red], blue: [blue] } }

test "matches are put in order, and robots are listed once each" {
  schedule = Schedule.sorted([game(7, "100", "99"), game(2, "99", "5")]) else panic("no repeats")
  expect schedule.matches.map(it => it.number) == [2, 7]
  expect schedule.robots() == ["5", "99", "100"]
  expect schedule.is_playing("100", 7) and not schedule.is_playing("100", 2)
  expect schedule.get(3) is none
}

test "two matches can't share a number" {
  expect Schedule.sorted([game(1, "1", "2"), game(2, "1", "2"), game(1, "3", "4")]) is none
}
