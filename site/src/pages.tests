// A small tournament for the page tests, whose figures can be worked out by hand.
import json
import test_tabs { BrowserTab, css, open_tab }
import ./rules/crew { Crew, Scout }
import ./rules/match_list
import ./rules/report { Rating }
import ./rules/roster { Roster }
import ./rules/targets { Targets }
import ./rules/tournament { Tournament }

// We are 99. Robot 10 plays five times, 20, 30 and 40 four times, and 50 and 60 fewer.
pub const six_matches = """
  Q1  9:00  10 20  vs  30 40
  Q2  9:10  10 30  vs  50 60
  Q3  9:20  20 40  vs  10 50
  Q4  9:30  99 30  vs  20 60
  Q5  9:40  10 40  vs  30 50
  Q6  9:50  20 99  vs  10 40
  """

// Ana only scouts. Ben queues in matches 3 and 5 and drives in 4 and 6. Cal repairs in match 5.
pub fn small_tournament() -> Tournament {
  var roster = Roster()
  roster.set_schedule(match_list.read(six_matches).schedule)
  roster.change_crew(crew => {
    (crew.robot, crew.queue_margin, crew.repair_margin) = ("99", 1, 1)
    crew.scouts = [
      Scout { name: "Ana" },
      Scout { name: "Ben", drives: true },
      Scout { name: "Cal", repairs: true },
    ]
  })

  Tournament { name: "Test Open", roster, targets: Targets { usual: 2 } }
}

// Ana has seen 10 twice, Ben 30 once and Cal 50 once. Cal missed 40. Ana is booked twice for 20.
pub fn after_three_matches() -> Tournament {
  var tournament = small_tournament()
  for (number, robot, scout) in [
    (1, "10", 0), (1, "30", 1), (1, "40", 2), (2, "10", 0), (3, "50", 2), (4, "20", 0),
    (6, "20", 0),
  ] {
    tournament.roster.assign(number, robot, scout) catch _ { panic("each of these is free") }
  }

  tournament.roster.set_missed(1, "40", true)
  tournament.roster.play_through(3)
  tournament
}

// Four rivals meet three times, and are each wanted twice. Ana and Ben only scout.
pub fn round_robin() -> Tournament {
  var roster = Roster(crew: Crew { scouts: [Scout { name: "Ana" }, Scout { name: "Ben" }] })
  list = "Q1 10 20 vs 30 40\nQ2 10 30 vs 20 40\nQ3 10 40 vs 20 30"
  roster.set_schedule(match_list.read(list).schedule)
  Tournament { roster, targets: Targets { usual: 2 } }
}

pub const five_matches = """
  Q1 10 20 vs 30 40
  Q2 10 30 vs 20 40
  Q3 10 40 vs 20 30
  Q4 1 10 vs 50 200
  Q5 1 20 vs 30 50
  """

// We are 1, and four matches are over. Ana, Ben and Cal only scout. A rating of 0 stands for none.
pub fn rated_day() -> Tournament {
  scouts = ["Ana", "Ben", "Cal"].map(name => Scout { name })
  var roster = Roster(crew: Crew { robot: "1", scouts })
  roster.set_schedule(match_list.read(five_matches).schedule)
  roster.play_through(4)
  for (number, robot, scout, rating, note) in [
    (1, "10", 0, 5, ""), (1, "20", 1, 4, ""), (1, "30", 2, 3, ""),
    (2, "10", 0, 5, ""), (2, "40", 1, 4, ""), (2, "20", 2, 3, ""),
    (3, "30", 0, 5, ""), (3, "10", 1, 2, "Tipped over"), (3, "40", 2, 0, ""),
    (4, "50", 0, 0, "Fast"), (5, "20", 0, 0, ""),
  ] {
    roster.assign(number, robot, scout) catch _ { panic("each of these is free") }
    _ = roster.change_report((number, robot, scout), :set_rating(Rating.of(rating)))
    _ = roster.change_report((number, robot, scout), :set_note(note))
  }

  Tournament { roster }
}

pub const lunch_matches = """
  Q1 10 20 vs 30 40
  Q2 10 30 vs 20 40
  Q3 10 40 vs 20 30
  Q4 10 20 vs 30 40
  Q5 1 20 vs 30 40
  """

// We are 1, and match 1 is over. Ana and Ben each have three bookings, and Cal has none.
pub fn before_lunch() -> Tournament {
  scouts = ["Ana", "Ben", "Cal"].map(name => Scout { name })
  var roster = Roster(crew: Crew { robot: "1", scouts })
  roster.set_schedule(match_list.read(lunch_matches).schedule)
  for (number, robot, scout) in [
    (1, "10", 0), (2, "20", 0), (3, "30", 0), (4, "40", 0),
    (1, "20", 1), (2, "30", 1), (3, "10", 1), (5, "40", 1),
  ] {
    roster.assign(number, robot, scout) catch _ { panic("each of these is free") }
  }

  roster.play_through(1)
  _ = roster.change_report((1, "10", 0), :set_rating(4))
  Tournament { roster, targets: Targets { usual: 2 } }
}

pub fn open_with(tournament: Tournament, address: Str = "/") -> BrowserTab {
  tab = open_tab(address)
  tab.store(:unsent, "tournament", json.encode(tournament))
  tab.reload()
  tab
}

pub fn open_backup(tab: BrowserTab, text: Str) {
  tab.add_file("backup.json", "application/json", text.bytes)
  tab.type(css("input[type=file]"), "backup.json")
}

pub fn saved(tab: BrowserTab) -> Tournament {
  json.try_decode<Tournament>(tab.stored(:unsent, "tournament") else "") else panic("it's readable")
}

pub fn questions(tab: BrowserTab) -> List<Text> { tab.texts(css("dialog h2")) }

pub fn open_menu(tab: BrowserTab, number: Int, robot: Str) {
  tab.click(css("#match-{number} button[data-robot='{robot}']"))
}

pub fn pick(tab: BrowserTab, number: Int, robot: Str, choice: Str) {
  open_menu(tab, number, robot)
  tab.click(choice)
}

pub fn enter(tab: BrowserTab, label: Str, text: Str) {
  tab.type(label, text)
  tab.press("enter")
}

pub fn choose_plan(tab: BrowserTab, choice: Str) {
  tab.click("More ways to plan")
  tab.click(choice)
}

// Made, booked, still to book and out of reach.
pub fn totals(tab: BrowserTab) -> List<Int> {
  tab.texts(css(".legend li")).filter_map(text => text.cut(' ').0.to_int())
}

// Who has each robot in a match, red first.
pub fn watchers(tab: BrowserTab, number: Int) -> List<Text> {
  tab.texts(css("#match-{number} .watcher"))
}

pub fn toasts(tab: BrowserTab) -> List<Text> {
  tab.texts(css(".toast")).map(text => Text(text.replace("×", "").trim()))
}
