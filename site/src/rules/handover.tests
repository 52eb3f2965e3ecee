import ./crew { Absence }
import ./fixtures { ana, ben, cal, listed, roster_of }
import ./roster { Roster }

// Ana has A in every match. Cal drives in those that have U.
fn all_with_ana(lines: [Str]) -> Roster {
  var roster = roster_of(lines)
  for number in 1..=lines.size {
    roster.assign(number, "A", ana) catch _ { panic("Ana has no duties") }
  }

  roster
}

fn give_to_cal(edit roster: Roster, first: Int, last: Int) -> Text {
  roster.hand_over(Handover { from: ana, to: cal, first, last }).text("Ana", "Cal")
}

test "just the first scout's bookings move, in just the chosen matches" {
  var roster = all_with_ana(["AB", "AB", "AB", "AB"])
  roster.assign(2, "B", ben)
  expect give_to_cal(edit roster, 2, 3) == "2 bookings went from Ana to Cal."
  expect listed(roster) == ["1A Ana", "2A Cal", "2B Ben", "3A Cal", "4A Ana"]
  expect give_to_cal(edit roster, 2, 3) == "No bookings went from Ana to Cal."
}

test "a booking stays if the second scout is away, or has a robot, even a missed one" {
  var roster = all_with_ana(["AB", "AU", "AB", "AB", "AB"])
  for number in [1, 3] { roster.assign(number, "B", cal) }
  roster.set_missed(1, "B", true)
  roster.change_crew(crew => {
    crew.scouts[cal].absences.push(Absence { duty: :time_off, first: 4, last: 4 })
  })

  expect give_to_cal(edit roster, 1, 5)
    == "1 booking went from Ana to Cal. 4 stayed with Ana. Cal is away in Q2, Q4. Cal already has a robot in Q1, Q3."
  expect listed(roster) == ["1A Ana", "1B Cal", "2A Ana", "3A Ana", "3B Cal", "4A Ana", "5A Cal"]
}

test "what was seen or missed stays, even in a reopened match, where a new booking moves" {
  var roster = all_with_ana(["AB", "AB", "AB", "AB", "AB"])
  roster.play_through(4)
  expect roster.change_report((2, "A", ana), :set_rating(4))
  roster.reopen(2)
  roster.assign(4, "B", ana)
  roster.set_missed(5, "A", true)
  expect give_to_cal(edit roster, 1, 5)
    == "1 booking went from Ana to Cal. 2 stayed with Ana. Ana has already watched Q2, Q3."
  expect listed(roster) == ["1A Ana", "2A Ana", "3A Ana", "4B Cal", "5A Ana"]
  expect roster.watch_on(2, "A")?.report.rating == 4
}

test "nothing goes to a scout who has left, to one who isn't known, or to the same one" {
  var roster = all_with_ana(["AB", "AB"])
  roster.change_crew(crew => crew.apply(:remove(ben)))
  before = copy roster
  expect roster.hand_over(Handover { from: ana, to: each(ben, 3, ana), first: 1, last: 2 }).moved
    == 0
  expect roster == before
}

test "the notice names the first five matches for a reason, and counts the rest" {
  var roster = all_with_ana(["AU", "AU", "AU", "AU", "AU", "AU", "AU"])
  expect give_to_cal(edit roster, 3, 7)
    == "No bookings went from Ana to Cal. 5 stayed with Ana. Cal is away in Q3, Q4, Q5, Q6, Q7."
  expect give_to_cal(edit roster, 1, 7).ends_with("Cal is away in Q1, Q2, Q3, Q4, Q5 and 2 more.")
}
