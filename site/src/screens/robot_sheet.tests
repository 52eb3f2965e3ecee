import json
import test_tabs { BrowserTab, css }
import ../days { rated_day }
import ../pages { enter, open_sheet, open_with, questions, saved, sheet_watchers, toasts }
import ../rules/fixtures { ben }
import ../rules/report { Report }

with test_tabs

fn report_on(tab: BrowserTab, number: Int, robot: Str) -> Report? {
  saved(tab).roster.watch_on(number, robot)?.report
}

test "a robot's sheet shows each report, and either part can be changed or cleared" {
  tab = open_with(rated_day())
  open_sheet(tab, "10")
  expect sheet_watchers(tab) == ["Ana", "Ana", "Ben", "Not seen"]
  expect tab.texts(css(".rating [aria-pressed=true]")) == ["5", "5", "2"]
  expect tab.value("Note on 10 in match 3") == "Tipped over"

  tab.click("Rate 10 in match 3 as 1")
  enter(tab, "Note on 10 in match 3", " Fell twice ")
  expect report_on(tab, 3, "10") == Report { rating: 1, note: "Fell twice" }
  tab.click("Clear the rating of 10 in match 3")
  expect report_on(tab, 3, "10") == Report { note: "Fell twice" }
  enter(tab, "Note on 10 in match 3", "")
  expect report_on(tab, 3, "10") == Report {}

  tab.click("Close")
  for _ in 0..4 { tab.click("Undo") }
  expect saved(tab) == rated_day() and tab.is_disabled("Undo")
}

test "a booking and a miss are offered no report, and one that's kept says why it doesn't count" {
  booked = open_with(rated_day())
  open_sheet(booked, "20")
  expect [1, 2, 3, 5].map(it => booked.count(css("#chance-{it} .rating"))) == [1, 1, 0, 0]

  var tournament = rated_day()
  for robot in ["10", "40"] { tournament.roster.set_missed(3, robot, true) }
  tournament.roster.reopen(2)
  tab = open_with(tournament)
  open_sheet(tab, "40")
  expect tab.count(css("#chance-3 .rating")) == 0
  tab.click("Close")
  open_sheet(tab, "10")
  expect tab.texts(css(".rating [aria-pressed=true]")) == ["5", "5", "2"]
  expect tab.texts(css(".uncounted")) == [
    "This report doesn't count while its match is reopened.",
    "This report doesn't count while it's marked as missed.",
  ]
}

test "a note of 201 characters is refused, and stays to be shortened" {
  tab = open_with(rated_day())
  open_sheet(tab, "50")
  enter(tab, "Note on 50 in match 4", "🤖".repeat(201))
  expect tab.is_visible("A note can have 200 characters. This has 201, so it won't be saved.")
  expect tab.value("Note on 50 in match 4") == "🤖".repeat(201) and saved(tab) == rated_day()
  enter(tab, "Note on 50 in match 4", "🤖".repeat(200))
  expect report_on(tab, 4, "50") == Report { note: "🤖".repeat(200) }

  tab.type("Note on 50 in match 4", "x".repeat(201))
  tab.click("Close")
  expect toasts(tab) == ["A note was too long, and wasn't saved."]
}

test "a note that's being typed is saved however the sheet is closed" {
  tab = open_with(rated_day())
  open_sheet(tab, "50")
  tab.type("Note on 50 in match 4", "Very fast")
  match each(0..3) {
    0 => tab.click("Close")
    1 => tab.press("escape")
    else => tab.back()
  }

  expect tab.count(css(".robot-sheet")) == 0
  expect report_on(tab, 4, "50") == Report { note: "Very fast" }
}

test "a report that's meant for one scout isn't given to another who has just taken over" {
  tab = open_with(rated_day())
  open_sheet(tab, "50")
  tab.type("Note on 50 in match 4", "Very fast")
  var since = rated_day()
  since.roster.assign(4, "50", ben)
  tab.store(:unsent, "tournament", json.encode(since), is_heard: each(true, false))
  tab.click("Close")
  expect saved(tab) == since
  expect toasts(tab) == ["That observation has changed, so the report wasn't saved."]
}

test "changing the scout in the sheet asks about the report" {
  tab = open_with(rated_day())
  open_sheet(tab, "50")
  tab.click(css("#chance-4 button[aria-haspopup]"))
  tab.click("Ben")
  expect questions(tab) == ["Robot 50", "Lose 1 report?"]
  tab.click("Assign it anyway")
  expect tab.texts(css("#chance-4 .watcher")) == ["Ben"]
    and tab.value("Note on 50 in match 4") == ""
}
