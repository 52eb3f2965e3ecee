import test_tabs { BrowserTab, css, open_blank_tab, open_tab, wait }
import ../days { rated_day }
import ../pages { enter, open_backup, open_with, pick, questions, remove_scout, saved }
import ../rules/fixtures { ana }

with test_tabs

fn open_picks() -> BrowserTab { open_with(rated_day(), "/?screen=picks") }

fn order(tab: BrowserTab) -> Text {
  tab.click("Picks")
  tab.texts(css(".pick .robot-link")).join(" ")
}

// Each robot, with any score and mark.
fn ranking(tab: BrowserTab) -> List<Text> {
  order(tab).words().list().map(robot => {
    tab.texts(css(".pick[data-robot='{robot}'] :is(.robot-link, .score, .badge)")).join(" ")
  })
}

fn next_pick(tab: BrowserTab) -> Text { tab.texts(css(".next-pick"))[0] }

fn notes(tab: BrowserTab) -> List<Text> { tab.texts(css(".notes p")) }

const at_first: List<Text> = [
  "30 4.0 Scouts disagree",
  "40 4.0 One opinion",
  "10 3.5 Scouts disagree",
  "20 3.5",
  "50",
  "200",
]

test "every rival is listed with its score, marks, notes and what's behind them" {
  tab = open_picks()
  expect ranking(tab) == at_first and next_pick(tab) == "Next pick: 30"
  expect tab.texts(css(".merit small")) == [
    "2 scouts, 2 ratings", "1 scout, 1 rating", "2 scouts, 3 ratings", "2 scouts, 2 ratings",
    "No ratings", "No ratings",
  ]
  expect notes(tab) == ["Tipped over Ben, Q3", "Fast Ana, Q4"]
  expect tab.texts(css("[data-robot='50'] .notes")) == ["Fast Ana, Q4"]
}

test "new ratings reorder the list, and Undo takes each back" {
  tab = open_with(rated_day())
  for button in ["Rate", "Rate 40 in match 3 as 5", "Close"] { tab.click(button) }
  for button in ["Picks", "10", "Rate 10 in match 2 as 4", "Close"] { tab.click(button) }
  expect ranking(tab)
    == ["40 4.5", "30 4.0 Scouts disagree", "20 3.5", "10 3.3 Scouts disagree", "50", "200"]
  for _ in 0..2 { tab.click("Undo") }
  expect ranking(tab) == at_first and saved(tab) == rated_day()
}

test "a report doesn't count under a miss, and does again once that's withdrawn" {
  tab = open_with(rated_day())
  pick(tab, 3, "10", "Mark as missed")
  expect ranking(tab)[0] == "10 5.0 One opinion" and notes(tab) == ["Fast Ana, Q4"]
  tab.visit("/")
  pick(tab, 3, "10", "Not missed after all")
  expect ranking(tab) == at_first and notes(tab).size == 2
}

test "a report doesn't count in a reopened match, and does again once that's over" {
  tab = open_with(rated_day())
  for number in [4, 3] { tab.click("Reopen {number}") }
  expect ranking(tab)
    == ["10 5.0 One opinion", "40 4.0 One opinion", "20 3.5", "30 3.0 One opinion", "50", "200"]
  expect notes(tab).is_empty()
  tab.click("Board")
  for number in [3, 4] { tab.click("Match {number} is over") }
  expect ranking(tab) == at_first and notes(tab).size == 2
}

test "reports that she agrees to lose leave the scores" {
  tab = open_with(rated_day())
  pick(tab, 1, "30", "Ana")
  tab.click("Assign it anyway")
  expect order(tab) == "30 40 10 20 50 200" and ranking(tab)[0] == "30 5.0 One opinion"
}

fn arrange(tab: BrowserTab) {
  for robot in ["20", "50"] { tab.click("Shortlist {robot}") }
  expect order(tab) == "20 50 30 40 10 200"
  tab.focus(css("li:has([data-robot='50']) > button"))
  for key in ["space", "up", "space"] { tab.press(key) }
  tab.click("Do not pick 30")
  for robot in ["50", "20"] { tab.click("Taken {robot}") }
}

const arranged = "50 20 40 10 200 30"

test "the next pick passes over the taken and the unwanted, which keep their places" {
  set_time_limit(2m)
  tab = open_picks()
  arrange(tab)
  tab.reload()
  second = open_tab("/")
  for it in [tab, second] {
    expect order(it) == arranged and next_pick(it) == "Next pick: 40"
  }

  expect tab.texts(css(".pick s")) == ["50", "20"]

  for robot in ["40", "10", "200"] { second.click("Taken {robot}") }
  expect next_pick(tab) == "There's no next pick."
  tab.double_click("Taken 20")
  expect order(second) == arranged and next_pick(second) == "Next pick: 20"
}

test "a backup has the reports and the picks, and a new tournament has none" {
  tab = open_picks()
  arrange(tab)
  before = saved(tab)
  for button in ["Setup", "Save a backup", "New tournament", "Start a new one"] {
    tab.click(button)
  }

  expect saved(tab).picks == rated_day().picks and saved(tab).roster.watches.is_empty()
  open_backup(tab, tab.downloads()[0].text())
  tab.click("Open the backup")
  expect order(tab) == arranged and next_pick(tab) == "Next pick: 40" and saved(tab) == before
}

test "the shortlist and “Do not pick” each take a robot from the other, and can be left" {
  tab = open_picks()
  for (button, expected) in [
    ("Shortlist 10", "10 30 40 20 50 200"),
    ("Do not pick 200", "10 30 40 20 50 200"),
    ("Do not pick 10", "30 40 20 50 10 200"),
    ("Do not pick 10", "30 40 10 20 50 200"),
    ("Shortlist 200", "200 30 40 10 20 50"),
    ("Shortlist 200", "30 40 10 20 50 200"),
  ] {
    tab.click(button)
    expect order(tab) == expected
  }

  expect saved(tab) == rated_day()
}

test "a robot that's ours for a while returns as it was, and a scout's leaving changes no score" {
  tab = open_picks()
  for button in ["Shortlist 10", "Taken 10", "Setup"] { tab.click(button) }
  enter(tab, "Our team's number", "10")
  expect order(tab) == "30 40 20 1 50 200"
  tab.click("Setup")
  enter(tab, "Our team's number", "1")
  before = ranking(tab)
  expect before[0] == "10 3.5 Scouts disagree"
  expect tab.texts(css("[data-group=shortlisted] s")) == ["10"]

  remove_scout(tab, "Ben")
  expect questions(tab).is_empty() and ranking(tab) == before
}

const earlier_backup = `{"name":"","roster":{"schedule":{"matches":[{"number":1,"time":"","red":["200","30"],"blue":["1","50"]}]},"crew":{"robot":"1","scouts":[{"name":"Ana","drives":false,"repairs":false,"absences":[],"has_left":false}],"queue_margin":2,"repair_margin":2},"played_through":1,"reopened_through":0,"watches":[{"number":1,"robot":"200","scout":0,"is_missed":false,"was_seen":false}]},"targets":{"usual":4,"own":{}},"is_sample":false}`

test "a backup from before there were reports opens, with its rivals unrated and by number" {
  tab = open_with(rated_day(), "/?screen=setup")
  open_backup(tab, earlier_backup)
  tab.click("Open the backup")
  expect ranking(tab) == ["30", "50", "200"]
}

test "the list is copied as a message" {
  tab = open_picks()
  arrange(tab)
  tab.click("Copy as a message")
  expect tab.copied() == """
    Pick list
    Next pick: 40

    Shortlist
    1. 50 (Taken): No ratings
    - Fast (Ana, Q4)
    2. 20 (Taken): 3.5 (2 scouts, 2 ratings)

    By score
    3. 40: 4.0 (1 scout, 1 rating), One opinion
    4. 10: 3.5 (2 scouts, 3 ratings), Scouts disagree
    - Tipped over (Ben, Q3)
    5. 200: No ratings

    Do not pick
    6. 30: 4.0 (2 scouts, 2 ratings), Scouts disagree
    """
}

test "the list fits a phone even with the longest note, and is printed without its controls" {
  set_time_limit(2m)
  var tournament = rated_day()
  expect tournament.roster.change_report((4, "50", ana), :set_note("W".repeat(200)))
  tab = open_with(tournament, "/?screen=picks")
  tab.resize(360, 740)
  arrange(tab)
  expect not tab.overflows_horizontally(css("html"))
  extras = ["nav", ".picks > header button", ".pick-buttons", ".picks hgroup p"]
  expect extras.all(it => not tab.texts(css(it)).is_empty())

  tab.resize(720, 960)
  tab.set_printing(true)
  expect extras.filter(it => not tab.texts(css(it)).is_empty()).is_empty()
  expect tab.texts(css(".robot-link")).join(" ") == arranged and next_pick(tab) == "Next pick: 40"
  expect tab.texts(css(".pick s")) == ["50", "20"] and notes(tab).size == 2
  expect tab.texts(css(".score")) == ["3.5", "4.0", "3.5", "4.0"]
  expect not tab.overflows_horizontally(css("html"))
}

test "on a phone, a double tap shortlists just one robot, and two taps move one" {
  set_time_limit(2m)
  open_picks().close()
  tab = open_blank_tab()
  tab.add_touch_screen()
  tab.resize(360, 740)
  tab.visit("/?screen=picks")
  for robot in ["30", "40"] {
    tab.double_click("Shortlist {robot}")
    wait(1s)
  }

  expect saved(tab).picks.shortlist == ["30", "40"]
  tab.tap(css("li:has([data-robot='40']) > button"))
  tab.tap("Taken 30")
  expect saved(tab).picks.shortlist == ["40", "30"]
  expect saved(tab).picks.taken.is_empty() and saved(tab).picks.do_not_pick.is_empty()
}

// Whether this is all on the screen, below `cover` and above any links along the bottom.
fn is_clear_of(tab: BrowserTab, target: Str, cover: Str, height: Int) -> Bool {
  (box, above) = (tab.bounding_box(target), tab.bounding_box(css(cover)))
  nav = tab.bounding_box(css("nav"))
  bottom = if nav.y > above.y + above.height { nav.y } else { F64(height) }
  box.y >= above.y + above.height and box.y + box.height <= bottom
}

test "on a phone, the next pick stays in view as the list scrolls, and hides no row for good" {
  set_time_limit(2m)
  (width, height) = each((360, 740), (768, 360), (844, 390))
  tab = open_blank_tab()
  tab.add_touch_screen()
  tab.resize(width, height)
  tab.visit("/?screen=picks")
  tab.scroll_by(css("html"), 0.0, 9000.0)
  expect next_pick(tab) == "Next pick: 4522" and tab.texts(css(".robot-link")).last() == "2206"
  expect is_clear_of(tab, css(".next-pick"), ".shell > header", height)
  expect is_clear_of(tab, "Taken 2206", ".picks > header", height)
  tab.tap("Taken 2206")
  expect saved(tab).picks.taken.has("2206")

  // Going back up by the keys never leaves the focus under it.
  tab.focus("Taken 2206")
  for _ in 0..28 {
    tab.press("shift+tab")
    expect is_clear_of(tab, css(":focus"), ".picks > header", height)
  }

  tab.scroll_by(css("html"), 0.0, -9000.0)
  header = tab.bounding_box(css(".picks > header"))
  expect tab.bounding_box(css("[data-group=shortlisted]")).y >= header.y + header.height
}
