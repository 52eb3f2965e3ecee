import ./crew { Absence }
import ./fixtures { ana, ben, cal, listed, roster_of, schedule_of }

test "a scout who is given a second robot in a match leaves the first" {
  var roster = roster_of(["AB", "AB"])
  roster.assign(1, "A", ana)
  roster.assign(2, "A", ana)
  roster.assign(1, "B", ana)
  expect listed(roster) == ["1B Ana", "2A Ana"]
  roster.assign(1, "B", ben)
  expect listed(roster) == ["1B Ben", "2A Ana"]
}

test "an assignment is refused with its reason" {
  var roster = roster_of(["AU", "BC"])
  expect roster.assign(1, "B", ana) fails :not_playing
  expect roster.assign(3, "A", ana) fails :not_playing
  expect roster.assign(1, "U", ana) fails :own_robot
  expect roster.assign(1, "A", cal) fails :on_duty
  expect roster.assign(1, "A", 3) fails :unknown_scout
}

test "a new duty drops what's to come, and keeps what was seen" {
  var roster = roster_of(["AB", "AB", "AB"])
  for number in 1..=3 { roster.assign(number, "A", ana) }
  roster.play_through(1)
  roster.change_crew(crew => {
    crew.scouts[ana].absences.push(Absence { duty: :repairs, first: 1, last: 2 })
  })

  expect listed(roster) == ["1A Ana", "3A Ana"]
}

test "a revised list keeps the watches that still make sense" {
  var roster = roster_of(["AB", "AB", "AB"])
  for number in 1..=3 { roster.assign(number, "A", cal) }
  roster.set_schedule(schedule_of(["BA", "BC", "AU"]))
  expect listed(roster) == ["1A Cal"]
}

test "matches that are added to a list haven't been played" {
  var roster = roster_of(["AB", "AB", "AB"])
  roster.play_through(3)
  roster.set_schedule(schedule_of(["AB"]))
  roster.set_schedule(schedule_of(["AB", "AB"]))
  expect roster.upcoming().map(game => game.number) == [2]
}

test "ending a match that's over already reopens nothing" {
  var roster = roster_of(["AB", "AB", "AB"])
  roster.play_through(3)
  before = copy roster
  roster.play_through(1)
  expect roster == before
}

test "reopening a match reopens those after it, and does nothing unless it's over" {
  var roster = roster_of(["AB", "AB", "AB"])
  roster.play_through(3)
  roster.reopen(3)
  expect roster.last_played()?.number == 2

  // One isn't in the list, and the other is open.
  before = copy roster
  for number in [0, 3] { roster.reopen(number) }
  expect roster == before

  roster.reopen(1)
  expect roster.last_played() is none and roster.upcoming().size == 3
}

test "a saved roster that breaks a rule isn't loaded" {
  var roster = roster_of(["AB", "CU"])
  roster.assign(1, "A", ana)
  roster.assign(1, "B", ben)
  roster.assign(2, "C", ana)
  saved = json.encode(roster)
  expect json.try_decode<Roster>(saved) == roster

  for (before, after) in [
    (`"B","scout":1`, `"B","scout":0`),
    (`"B","scout":1`, `"C","scout":1`),
    (`"C","scout":0`, `"C","scout":2`),
  ] {
    expect json.try_decode<Roster>(saved.replace(before, after)) is none
  }
}

test "only an observation can be given a report, which a miss and reopening then keep" {
  var roster = roster_of(["AB", "AB"])
  for (number, robot, scout) in [(1, "A", ana), (1, "B", ben), (2, "A", ana)] {
    roster.assign(number, robot, scout)
  }

  roster.set_missed(1, "B", true)
  roster.play_through(1)
  before = copy roster

  // A miss, a booking, and another scout's robot.
  refused: List<WatchId> = [(1, "B", ben), (2, "A", ana), (1, "A", ben)]
  for id in refused { expect not roster.change_report(id, :set_rating(3)) }
  expect roster == before

  expect roster.change_report((1, "A", ana), :set_rating(3))
  roster.set_missed(1, "A", true)
  expect roster.change_report((1, "A", ana), :set_rating(4))
  roster.reopen(1)
  roster.set_missed(1, "A", false)
  expect roster.change_report((1, "A", ana), :set_note("Fast"))
  expect roster.watch_on(1, "A")?.report == Report { rating: 4, note: "Fast" }

  // A booking that's made since reopening is no observation.
  roster.assign(1, "B", cal)
  expect not roster.change_report((1, "B", cal), :set_note("Slow"))
}
