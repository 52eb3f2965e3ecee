import json
import test_tabs { BrowserTab, css, open_tab }
import ./navigation { Screen }
import ./days { after_three_matches, before_lunch, small_tournament }
import ./pages { open_with, pick, saved, totals, watchers }

with test_tabs

test "each change is one step to undo, and one that changes nothing is none" {
  tab = open_with(small_tournament())
  expect tab.is_disabled("Undo")
  pick(tab, 2, "10", "Ana")
  tab.click("Fill the gaps")
  tab.click("Fill the gaps")
  tab.click("Undo")
  expect watchers(tab, 2) == ["Ana", "No scout", "No scout", "No scout"]
  tab.press("ctrl+z")
  expect watchers(tab, 2)[0] == "No scout" and tab.is_disabled("Undo")
  tab.click("Redo")
  tab.reload()
  expect watchers(tab, 2)[0] == "Ana"
}

test "the keys undo and redo, and a reload keeps the day but not its history" {
  tab = open_with(before_lunch())
  tab.click("Match 2 is over")
  tab.press("ctrl+z")
  expect tab.is_visible("Team 1 · 4 rivals · 1 of 5 matches played") and totals(tab)[..2] == [2, 6]
  tab.press("ctrl+shift+z")
  expect tab.is_visible("Team 1 · 4 rivals · 2 of 5 matches played") and totals(tab)[..2] == [4, 4]
  tab.reload()
  expect tab.is_visible("Team 1 · 4 rivals · 2 of 5 matches played") and totals(tab)[..2] == [4, 4]
  expect tab.is_disabled("Undo") and tab.is_disabled("Redo")
}

test "two tabs keep one roster, and neither can undo the other's work" {
  first = open_with(small_tournament())
  second = open_tab("/")
  pick(first, 2, "10", "Ana")
  pick(second, 2, "30", "Ana")
  expect first.is_disabled("Undo")
  pick(first, 2, "50", "Ben")
  expect watchers(second, 2) == ["No scout", "Ana", "Ben", "No scout"]
  expect watchers(first, 2) == watchers(second, 2)
}

test "the lead is told if a change can't be saved" {
  tab = open_with(small_tournament())
  warning = "Your changes couldn't be saved on this device."
  pick(tab, 2, "10", "Ana")
  expect not tab.screen().contains(warning)
  tab.set_storage_full(true)
  pick(tab, 2, "30", "Ben")
  expect tab.screen().contains(warning)
  expect watchers(tab, 2)[..2] == ["Ana", "Ben"]
}

// A phone freezes a tab that's in the background, which then doesn't hear what the others save.
fn sleep_through(tab: BrowserTab, tournament: Tournament) {
  tab.hide()
  tab.store(:unsent, "tournament", json.encode(tournament), is_heard: false)
  tab.show()
}

test "a tab that slept can't put a match that's over back on the field" {
  tab = open_with(small_tournament())
  sleep_through(tab, after_three_matches())
  tab.click(css(".field button.primary"))
  expect saved(tab).roster.played_through == 4
}

test "a tab that slept on the sample doesn't offer to replace the real day unasked" {
  tab = open_tab("/?screen=cards")
  sleep_through(tab, after_three_matches())
  expect not tab.is_visible("Start your own")
}

test "a tab that wakes shows just what a new one would, on every screen" {
  set_time_limit(2m)
  address = "/?screen={each(Screen.all).name}"
  tab = open_with(small_tournament(), address)
  sleep_through(tab, after_three_matches())
  expect tab.screen() == open_tab(address).screen()
}

test "what an earlier version saved is opened, and goes on from there" {
  tab = open_tab("/?screen=cards")
  tab.store(:local, "tournament", json.encode(after_three_matches()))
  tab.visit("/")
  tab.click("Match 4 is over")
  tab.click("Undo")
  expect saved(tab) == after_three_matches()
  tab.click("Redo")
  tab.reload()
  expect tab.texts(css(".plan h2")) == ["5 of 12 observations"]
}

test "a saved day that breaks one of the roster's rules isn't opened" {
  tab = open_tab("/")
  doubled = json.encode(after_three_matches()).replace(`"30","scout":1`, `"30","scout":0`)
  tab.store(:unsent, "tournament", doubled)
  tab.reload()
  expect tab.count(css(".unreadable")) == 1
}
