// A question is left open in one tab, while another tab changes the day.
import test_tabs { BrowserTab, css, open_tab }
import ./pages { before_lunch, open_with, questions, saved, toasts, totals }

with test_tabs

fn agree(tab: BrowserTab) { tab.click(css("dialog button", showing: "anyway")) }

fn remove(tab: BrowserTab, name: Str) {
  tab.click("Scouts")
  tab.click("Remove {name}")
  tab.click("Board")
}

// How many matches are played, and how many observations are made and booked.
fn progress(tab: BrowserTab) -> (Text, Int, Int) {
  tab.click("Board")
  played = tab.texts(css(".page-top hgroup p"))[0].split_text(" · ").list().last() else ""
  (played, totals(tab)[0], totals(tab)[1])
}

fn asked_to_reopen() -> BrowserTab {
  tab = open_with(before_lunch())
  for number in 2..=4 { tab.click("Match {number} is over") }
  remove(tab, "Ana")
  tab.click("Reopen 4")
  expect questions(tab) == ["Lose 1 observation?"]
  tab
}

test "reopening a match that another tab has reopened already does nothing" {
  asked = asked_to_reopen()
  other = open_tab("/")
  for number in [4, 3, 2] {
    other.click("Reopen {number}")
    agree(other)
  }

  other.click("Fill the gaps")
  left = saved(other)
  agree(asked)
  expect saved(asked) == left
  for tab in [asked, other] { expect progress(tab) == ("1 of 5 matches played", 2, 6) }
}

test "agreeing still reopens the match if another tab has only added a scout" {
  asked = asked_to_reopen()
  other = open_tab("/?screen=scouts")
  other.type("Who's scouting?", "Dee")
  other.click("Add")
  agree(asked)
  expect progress(asked) == ("3 of 5 matches played", 6, 1)
  roster = saved(asked).roster
  expect roster.watch_on(4, "40") is none and roster.crew.id_of("Dee") is not none
}
