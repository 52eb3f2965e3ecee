import test_tabs { BrowserTab, css }
import ../days { after_three_matches, before_lunch }
import ../pages { add_scouts, enter, open_with, remove_scout, toasts, watchers }
import ../rules/fixtures { ana, cal }

with test_tabs

fn open_scouts() -> BrowserTab { open_with(after_three_matches(), "/?screen=scouts") }

fn day_of(tab: BrowserTab, id: Int) -> List<Text> {
  List.filled_by(
    6,
    at => tab.attribute(css("#scout-{id} .day i:nth-child({at + 1})"), "data-job") else "",
  )
}

test "each scout's load and day are shown" {
  tab = open_scouts()
  expect tab.texts(css(".load")) == [
    "2 seen · 0 missed · 2 booked",
    "1 seen · 0 missed · 0 booked",
    "1 seen · 1 missed · 0 booked",
  ]
  expect day_of(tab, cal) == ["missed", "free", "watch", "free", "duty", "free"]
}

test "several scouts are added at once, but nobody twice" {
  tab = open_scouts()
  expect tab.is_disabled("Add")
  add_scouts(tab, " Dee ,, ana, Eli, dee")
  expect tab.count(css(".scout")) == 5 and tab.value("Name of Dee") == "Dee"
  expect toasts(tab) == ["Already scouting: ana, dee. Add an initial if there are two."]
  expect tab.value("Who's scouting?") == ""
}

test "a new name shows everywhere, and a blank or taken one is refused" {
  tab = open_scouts()
  for name in [" ", "BEN"] {
    enter(tab, "Name of Ana", name)
    expect tab.value("Name of Ana") == "Ana"
  }

  tab.type("Name of Ana", "Anya")
  tab.click("Board")
  expect watchers(tab, 1)[0] == "Anya"
}

test "a scout who has left keeps their name, and comes back under it however it's typed" {
  tab = open_with(before_lunch())
  remove_scout(tab, "Cal")
  enter(tab, "Name of Ben", "cal")
  expect toasts(tab) == ["Each scout needs a name that no other has had."]
  expect tab.value("Name of Ben") == "Ben"
  add_scouts(tab, "CAL")
  expect tab.count(css(".scout")) == 3 and tab.value(css("#scout-2 .scout-name")) == "Cal"
}

test "joining the drive team drops the bookings that clash" {
  tab = open_scouts()
  tab.click("Ana drives")
  expect toasts(tab) == ["2 assignments no longer fit, and were dropped."]
  expect tab.texts(css("#scout-0 .load")) == ["2 seen · 0 missed · 0 booked"]
  tab.click("Undo")
  expect not tab.is_checked("Ana drives")
  expect tab.texts(css("#scout-0 .load")) == ["2 seen · 0 missed · 2 booked"]
}

test "a scout is called away for some matches, and comes back" {
  tab = open_scouts()
  tab.click("Call Ana away")
  tab.type("For", "Judging")
  tab.type("From", "Match 5")
  expect tab.value("Through") == "5"
  tab.type("Through", "Match 6")
  tab.click("Call away")
  expect day_of(tab, ana) == ["watch", "watch", "free", "watch", "duty", "duty"]
  expect toasts(tab) == ["1 assignment no longer fits, and was dropped."]
  tab.click("Cancel Judging, Q5 to Q6 for Ana")
  expect day_of(tab, ana)[4..] == ["free", "free"]
}

test "what a scout saw still counts after they've left, and they return as the same person" {
  tab = open_scouts()
  remove_scout(tab, "Ana")
  tab.click("Board")
  expect tab.texts(css(".legend li"))[..2] == ["4 made", "0 booked"]
  expect watchers(tab, 1)[0] == "Ana"
  tab.click("Scouts")
  tab.click("Bring back Ana")
  expect tab.texts(css("#scout-0 .load")) == ["2 seen · 0 missed · 0 booked"]
}
