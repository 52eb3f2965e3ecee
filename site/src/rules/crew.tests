import ./schedule { Match }

// Our robot, 1, plays only in match 5.
fn duties(crew: Crew) -> List<Text> {
  matches = List.filled_by(9, at => {
    Match { number: at + 1, red: [if at == 4 { "1" } else { "2" }], blue: ["3"] }
  })

  matches.map(game => Text(crew.duty(Schedule { matches }, 0, game.number)?.label else ""))
}

test "a driver queues before our match, and the pit crew repairs after it" {
  scout = Scout { name: "Ana", drives: true, repairs: true }
  crew = Crew { robot: "1", scouts: [scout], queue_margin: 2, repair_margin: 1 }
  expect duties(crew) == ["", "", "Queueing", "Queueing", "Driving", "Repairs", "", "", ""]
}

test "the pit crew can watch our own match" {
  crew = Crew { robot: "1", scouts: [Scout { name: "Ana", repairs: true }] }
  expect duties(crew) == ["", "", "", "", "", "Repairs", "Repairs", "", ""]
}

test "an absence includes both of its ends" {
  scout = Scout { name: "Ana", absences: [Absence { duty: :judging, first: 2, last: 3 }] }
  expect duties(Crew { scouts: [scout] }) == ["", "Judging", "Judging", "", "", "", "", "", ""]
}

test "someone who comes back is the same scout, however their name is typed" {
  var crew = Crew {}
  expect crew.enlist("Zoë") and crew.enlist("Ben")
  expect not crew.enlist("ZOË")
  crew.scouts[0].has_left = true
  expect crew.present() == [1]
  expect crew.enlist("zoë")
  expect crew.present() == [0, 1]
}
