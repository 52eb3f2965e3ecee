// What was seen in a match counts as booked once it's reopened, but doesn't go as a booking would.
import test_tabs { BrowserTab }
import ./pages { choose_plan, open_with, pick, questions, round_robin, saved, totals, watchers }

with test_tabs

const nobody: List<Text> = ["No scout", "No scout", "No scout", "No scout"]

// Ana saw 30 and Ben saw 40 in match 1, which is on the field again.
fn open_reopened() -> BrowserTab {
  tab = open_with(round_robin())
  pick(tab, 1, "30", "Ana")
  pick(tab, 1, "40", "Ben")
  tab.click("Match 1 is over")
  tab.click("Reopen 1")
  expect totals(tab) == [0, 2, 6, 0]
  tab
}

fn call_ana_away(tab: BrowserTab, number: Int) {
  tab.click("Call Ana away")
  tab.type("From", "Match {number}")
  tab.click("Call away")
}

test "planning afresh and clearing ask, even after a reload, until the match is ended again" {
  tab = open_reopened()
  tab.reload()
  for choice in ["Plan the rest of the day afresh", "Clear all bookings"] {
    choose_plan(tab, choice)
    expect questions(tab) == ["Lose 2 observations?"]
    tab.click("Cancel")
    expect watchers(tab, 1) == ["No scout", "No scout", "Ana", "Ben"]
    expect watchers(tab, 2) == nobody and watchers(tab, 3) == nobody
  }

  tab.click("Match 1 is over")
  expect totals(tab) == [2, 0, 6, 0]
  choose_plan(tab, "Plan the rest of the day afresh")
  expect questions(tab).is_empty() and totals(tab) == [2, 4, 2, 0]
}

test "a scout's leaving asks about what she saw, and so does a duty in that match" {
  tab = open_reopened()
  before = saved(tab)
  tab.click("Scouts")
  tab.click("Remove Ana")
  expect questions(tab) == ["Lose 1 observation?"]
  tab.click("Cancel")
  expect tab.is_visible("Remove Ana") and saved(tab) == before

  tab.click("Remove Ana")
  tab.click("Change it anyway")
  tab.click("Board")
  expect watchers(tab, 1)[2..] == ["No scout", "Ben"]

  tab.click("Undo")
  tab.click("Scouts")
  call_ana_away(tab, 1)
  expect questions(tab) == ["Lose 1 observation?"]
  tab.click("Cancel")
  expect saved(tab) == before
  call_ana_away(tab, 2)
  expect questions(tab).is_empty() and tab.is_visible("Repairs, Q2")
}

test "a robot is given out by hand unasked, and a booking made since is no observation" {
  tab = open_reopened()
  pick(tab, 1, "10", "Ben")
  expect questions(tab).is_empty()
  expect watchers(tab, 1) == ["Ben", "No scout", "Ana", "No scout"]
  pick(tab, 2, "20", "Ana")
  choose_plan(tab, "Clear all bookings")
  expect questions(tab) == ["Lose 1 observation?"]
  tab.click("Clear them anyway")
  for number in 1..=3 { expect watchers(tab, number) == nobody }
  expect totals(tab) == [0, 0, 8, 0]
}
