import json
import test_tabs { BrowserTab, css, open_blank_tab, open_tab }
import ../days { before_lunch }
import ../pages {
  choose_plan, open_sheet, open_with, pick, questions, read_card, remove_scout, saved,
  sheet_watchers, shown_span, toasts, totals, watchers,
}
import ../rules/fixtures { ana, ben, cal }

with test_tabs

fn open_form(tab: BrowserTab, name: Str) {
  tab.click("Scouts")
  tab.click("Hand over {name}'s bookings")
}

fn offered(tab: BrowserTab) -> List<Text> { tab.texts(css("label:first-child option")) }

fn hand_to(tab: BrowserTab, name: Str, first: Int, last: Int) {
  open_form(tab, "Ana")
  tab.type("Who takes over?", name)
  tab.type("From", "Match {first}")
  tab.type("Through", "Match {last}")
  tab.click("Hand over")
}

fn offers(tab: BrowserTab) -> Int {
  tab.click("Scouts")
  tab.count(css("button", text: "Hand over…"))
}

test "a teammate takes over a whole card, and one Undo gives it back" {
  tab = open_with(before_lunch())
  open_form(tab, "Ana")
  expect offered(tab) == ["Ben", "Cal"] and shown_span(tab) == ("2", "5")
  tab.type("Who takes over?", "Cal")
  tab.click("Hand over")
  expect toasts(tab) == ["3 bookings went from Ana to Cal."] and not tab.is_visible("From")
  expect read_card(tab, "Cal") == ["20 Blue 1", "30 Blue 2", "40 Blue 2", "Free"]
  expect read_card(tab, "Ana") == ["Free", "Free", "Free", "Free"]
  expect read_card(tab, "Ben") == ["30 Red 2", "10 Red 1", "Free", "40 Blue 2"]

  tab.click("Board")
  expect totals(tab)[..2] == [2, 6] and watchers(tab, 2) == ["No scout", "Ben", "Cal", "No scout"]
  open_sheet(tab, "20")
  expect sheet_watchers(tab) == ["Ben", "Cal", "No scout", "No scout", "No scout"]
  tab.click("Close")
  open_sheet(tab, "10")
  expect sheet_watchers(tab) == ["Ana", "No scout", "Ben", "No scout"]
  expect tab.texts(css(".rating [aria-pressed=true]")) == ["4"]
  tab.click("Close")

  tab.click("Undo")
  expect saved(tab) == before_lunch() and tab.is_disabled("Undo")
}

test "one match is handed over, saved, shared, and planned around as if by hand" {
  tab = open_with(before_lunch())
  second = open_tab("/")
  hand_to(tab, "Cal", 3, 3)
  expect toasts(tab) == ["1 booking went from Ana to Cal."]
  tab.reload()
  for it in [tab, second] {
    expect read_card(it, "Cal") == ["Free", "30 Blue 2", "Free", "Free"]
    expect read_card(it, "Ana") == ["20 Blue 1", "Free", "40 Blue 2", "Free"]
  }

  handed = saved(tab)
  tab.click("Board")
  tab.click("Fill the gaps")
  expect saved(tab) == handed
  choose_plan(tab, "Clear all bookings")
  expect questions(tab).is_empty() and saved(tab).roster.watches.size == 2
}

test "a hand-over can leave a robot with one opinion, and isn't offered once the day is over" {
  tab = open_with(before_lunch())
  hand_to(tab, "Ben", 4, 4)
  expect offers(tab) == 3
  tab.click("Board")
  for number in 2..=5 { tab.click("Match {number} is over") }
  expect tab.texts(css(".one-opinion .entry > b")) == ["40"]
  expect saved(tab).roster.watches.filter(it => it.robot == "40").map(it => it.scout) == [ben, ben]
  expect offers(tab) == 0
}

test "if nothing moves, the page says so, and Undo and Redo are as they were" {
  tab = open_with(before_lunch())
  hand_to(tab, "Cal", 5, 5)
  expect toasts(tab) == ["No bookings went from Ana to Cal."]
  expect saved(tab) == before_lunch() and tab.is_disabled("Undo")

  for button in ["Ben repairs", "Cal repairs", "Undo"] { tab.click(button) }
  for it in [tab, open_tab("/")] { hand_to(it, "Cal", 5, 5) }
  expect not tab.is_disabled("Redo")
  tab.click("Undo")
  expect saved(tab) == before_lunch()
}

test "only the other scouts who haven't left can take over" {
  tab = open_with(before_lunch())
  remove_scout(tab, "Cal")
  open_form(tab, "Ana")
  expect offered(tab) == ["Ben"]
  tab.press("escape")
  remove_scout(tab, "Ben")
  expect offers(tab) == 0 and tab.is_visible("Call Ana away")
}

test "a match that another tab ends isn't handed over, even if this one hasn't heard" {
  tab = open_with(before_lunch())
  open_form(tab, "Ana")
  tab.type("Who takes over?", "Cal")
  if each(true, false) {
    open_tab("/").click("Match 2 is over")
    expect shown_span(tab) == ("3", "5")
  } else {
    var later = before_lunch()
    later.roster.play_through(2)
    tab.store(:unsent, "tournament", json.encode(later), is_heard: false)
  }

  tab.click("Hand over")
  expect toasts(tab) == ["2 bookings went from Ana to Cal."]
  expect saved(tab).roster.watches.filter(it => it.scout != ben).map(it => it.id())
    == [(1, "10", ana), (2, "20", ana), (3, "30", cal), (4, "40", cal)]
}

test "if the chosen scout leaves while the form is open, the lead chooses again" {
  tab = open_with(before_lunch())
  open_form(tab, "Ana")
  tab.type("Who takes over?", "Cal")
  remove_scout(open_tab("/"), "Cal")
  expect offered(tab) == ["Choose a scout", "Ben"] and tab.value("Who takes over?") == "2"
  expect tab.is_disabled("Hand over")
  tab.type("Who takes over?", "Ben")
  expect offered(tab) == ["Ben"]
  tab.click("Hand over")
  expect toasts(tab)
    == ["1 booking went from Ana to Ben. 2 stayed with Ana. Ben already has a robot in Q2, Q3."]
  expect read_card(tab, "Ana") == ["20 Blue 1", "30 Blue 2", "Free", "Free"]
  expect read_card(tab, "Ben") == ["30 Red 2", "10 Red 1", "40 Blue 2", "40 Blue 2"]
}

test "a miss and a reopened match's observation stay with their scout, and nothing is asked" {
  tab = open_with(before_lunch())
  pick(tab, 3, "30", "Mark as missed")
  tab.click("Reopen 1")
  hand_to(tab, "Cal", 1, 5)
  expect questions(tab).is_empty()
  expect toasts(tab)
    == ["2 bookings went from Ana to Cal. 1 stayed with Ana. Ana has already watched Q1."]
  expect read_card(tab, "Ana") == ["10 Red 1", "Free", "30 Missed", "Free", "Free"]
  expect saved(tab).roster.watch_by(1, ana)?.report.rating == 4
}

test "on a phone, the form fits, and a double tap hands a new scout the bookings just once" {
  set_time_limit(2m)
  open_with(before_lunch()).close()
  tab = open_blank_tab()
  tab.add_touch_screen()
  tab.resize(360, 740)
  tab.visit("/?screen=scouts")
  tab.type("Who's scouting?", "Dee")
  tab.tap("Add")
  tab.tap("Hand over Ben's bookings")
  tab.type("Who takes over?", "Dee")
  form = tab.bounding_box(css("form.stack"))
  expect form.x >= 0.0 and form.x + form.width <= 360.0
  expect form.y >= 0.0 and form.y + form.height <= 740.0
  expect not tab.overflows_horizontally(css("html, form.stack"))

  tab.double_click("Hand over")
  expect toasts(tab) == ["3 bookings went from Ben to Dee."]
  expect tab.texts(css("#scout-1 .load")) == ["1 seen · 0 missed · 0 booked"]
  expect read_card(tab, "Dee") == ["30 Red 2", "10 Red 1", "Free", "40 Blue 2"]
}
