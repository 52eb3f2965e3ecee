import ./fixtures { ana, ben, roster_of }

// Robot A plays in matches 1, 2, 4 and 5. Ana has seen it twice, and Ben is booked for match 4.
fn halfway() -> Roster {
  var roster = roster_of(["AB", "AB", "BC", "AB", "AB"])
  roster.assign(1, "A", ana)
  roster.assign(2, "A", ana)
  roster.assign(4, "A", ben)
  roster.play_through(2)
  roster
}

test "a robot's standing follows its target" {
  standings = List.filled_by(6, target => coverage_of(halfway(), "A", target).standing)
  expect standings == [:met, :met, :met, :one_to_spare, :none_to_spare, :unreachable]
}

test "a robot with time in hand is on course once it has enough scouts" {
  var roster = roster_of(["AB", "AB", "AB"])
  expect coverage_of(roster, "A", 1).standing == :needs_scouts
  roster.assign(3, "A", ana)
  expect coverage_of(roster, "A", 1).standing == :on_course
}

test "two observations by one scout are one opinion, and a booking isn't a second" {
  var roster = halfway()
  expect coverage_of(roster, "A", 4).has_one_opinion()
  expect not coverage_of(roster, "B", 4).has_one_opinion()
  roster.play_through(4)
  expect coverage_of(roster, "A", 4).observers == [ana, ben]
}

test "a miss stops counting, before its match is over or after" {
  var roster = halfway()
  roster.set_missed(2, "A", true)
  roster.set_missed(4, "A", true)
  after = coverage_of(roster, "A", 4)
  expect (after.made, after.booked, after.remaining) == (1, 0, 2)
  expect after.standing == :unreachable and after.to_book() == 2
  expect chances_of(roster, "A").map(it => it.look) == [:made, :missed, :missed, :open]
}

test "a robot that isn't in the list can't be reached" {
  expect coverage_of(Roster(), "A", 1).standing == :unreachable
  expect coverage_of(Roster(), "A", 0).standing == :met
}
