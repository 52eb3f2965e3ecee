// The small tournaments that the page tests start from, whose figures can be worked out by hand.
import ./rules/crew { Crew, Scout }
import ./rules/fixtures { ana, ben, cal }
import ./rules/match_list
import ./rules/report { Rating }
import ./rules/roster { Roster }
import ./rules/targets { Targets }
import ./rules/tournament { Tournament }

// We are 99. Robot 10 plays five times, 20, 30 and 40 four times, and 50 and 60 fewer.
pub const six_matches = """
  Q1  9:00  10 20  vs  30 40
  Q2  9:10  10 30  vs  50 60
  Q3  9:20  20 40  vs  10 50
  Q4  9:30  99 30  vs  20 60
  Q5  9:40  10 40  vs  30 50
  Q6  9:50  20 99  vs  10 40
  """

// Ana only scouts. Ben queues in matches 3 and 5 and drives in 4 and 6. Cal repairs in match 5.
pub fn small_tournament() -> Tournament {
  var roster = Roster()
  roster.set_schedule(match_list.read(six_matches).schedule)
  roster.change_crew(crew => {
    (crew.robot, crew.queue_margin, crew.repair_margin) = ("99", 1, 1)
    crew.scouts = [
      Scout { name: "Ana" },
      Scout { name: "Ben", drives: true },
      Scout { name: "Cal", repairs: true },
    ]
  })

  Tournament { name: "Test Open", roster, targets: Targets { usual: 2 } }
}

// Ana has seen 10 twice, Ben 30 once and Cal 50 once. Cal missed 40. Ana is booked twice for 20.
pub fn after_three_matches() -> Tournament {
  var tournament = small_tournament()
  for (number, robot, scout) in [
    (1, "10", ana),
    (1, "30", ben),
    (1, "40", cal),
    (2, "10", ana),
    (3, "50", cal),
    (4, "20", ana),
    (6, "20", ana),
  ] {
    tournament.roster.assign(number, robot, scout) catch _ { panic("each of these is free") }
  }

  tournament.roster.set_missed(1, "40", true)
  tournament.roster.play_through(3)
  tournament
}

// Four rivals meet three times, and are each wanted twice. Ana and Ben only scout.
pub fn round_robin() -> Tournament {
  var roster = Roster(crew: Crew { scouts: [Scout { name: "Ana" }, Scout { name: "Ben" }] })
  list = "Q1 10 20 vs 30 40\nQ2 10 30 vs 20 40\nQ3 10 40 vs 20 30"
  roster.set_schedule(match_list.read(list).schedule)
  Tournament { roster, targets: Targets { usual: 2 } }
}

pub const rated_matches = """
  Q1 10 20 vs 30 40
  Q2 10 30 vs 20 40
  Q3 10 40 vs 20 30
  Q4 1 10 vs 50 200
  Q5 1 20 vs 30 50
  """

// We are 1, and four matches are over. Ana, Ben and Cal only scout. A rating of 0 stands for none.
pub fn rated_day() -> Tournament {
  scouts = ["Ana", "Ben", "Cal"].map(name => Scout { name })
  var roster = Roster(crew: Crew { robot: "1", scouts })
  roster.set_schedule(match_list.read(rated_matches).schedule)
  roster.play_through(4)
  for (number, robot, scout, rating, note) in [
    (1, "10", ana, 5, ""), (1, "20", ben, 4, ""), (1, "30", cal, 3, ""),
    (2, "10", ana, 5, ""), (2, "40", ben, 4, ""), (2, "20", cal, 3, ""),
    (3, "30", ana, 5, ""), (3, "10", ben, 2, "Tipped over"), (3, "40", cal, 0, ""),
    (4, "50", ana, 0, "Fast"), (5, "20", ana, 0, ""),
  ] {
    roster.assign(number, robot, scout) catch _ { panic("each of these is free") }
    _ = roster.change_report((number, robot, scout), :set_rating(Rating.of(rating)))
    _ = roster.change_report((number, robot, scout), :set_note(note))
  }

  Tournament { roster }
}

pub const lunch_matches = """
  Q1 10 20 vs 30 40
  Q2 10 30 vs 20 40
  Q3 10 40 vs 20 30
  Q4 10 20 vs 30 40
  Q5 1 20 vs 30 40
  """

// We are 1, and match 1 is over. Ana and Ben each have three bookings, and Cal has none.
pub fn before_lunch() -> Tournament {
  scouts = ["Ana", "Ben", "Cal"].map(name => Scout { name })
  var roster = Roster(crew: Crew { robot: "1", scouts })
  roster.set_schedule(match_list.read(lunch_matches).schedule)
  for (number, robot, scout) in [
    (1, "10", ana), (2, "20", ana), (3, "30", ana), (4, "40", ana),
    (1, "20", ben), (2, "30", ben), (3, "10", ben), (5, "40", ben),
  ] {
    roster.assign(number, robot, scout) catch _ { panic("each of these is free") }
  }

  roster.play_through(1)
  _ = roster.change_report((1, "10", ana), :set_rating(4))
  Tournament { roster, targets: Targets { usual: 2 } }
}
