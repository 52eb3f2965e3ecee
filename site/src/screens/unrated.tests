import test_tabs { BrowserTab, css, open_tab }
import ../days { rated_day }
import ../pages { enter, open_with, pick, saved }
import ../rules/report { Report }

with test_tabs

fn count(tab: BrowserTab) -> Text { tab.texts(css(".unrated p"))[0] }

fn rows(tab: BrowserTab) -> List<Text> { tab.texts(css(".rating-sheet h3")) }

const both: List<Text> = ["50 in Q4, seen by Ana", "40 in Q3, seen by Cal"]

test "the board leads to what needs a rating, which takes one tap, and a note can follow" {
  tab = open_with(rated_day())
  expect count(tab) == "2 observations need a rating."
  tab.click("Rate")
  expect rows(tab) == both and tab.value("Note on 50 in match 4") == "Fast"

  tab.double_click("Rate 40 in match 3 as 5")
  expect rows(tab) == both
  enter(tab, "Note on 40 in match 3", "Steady")
  expect saved(tab).roster.watch_on(3, "40")?.report == Report { rating: 5, note: "Steady" }
  tab.click("Close")
  expect count(tab) == "1 observation needs a rating."

  tab.click("Rate")
  expect rows(tab) == both[..1]
  tab.click("Rate 50 in match 4 as 1")
  tab.type("Note on 50 in match 4", "Too fast")
  tab.press("escape")
  expect saved(tab).roster.watch_on(4, "50")?.report == Report { rating: 1, note: "Too fast" }
  expect count(tab) == "No observation needs a rating." and tab.is_disabled("Rate")
}

test "a miss, a reopened match and our own robot need no rating" {
  var tournament = rated_day()
  match each(0..3) {
    0 => tournament.roster.set_missed(4, "50", true)
    1 => tournament.roster.reopen(4)
    else => tournament.roster.change_crew(crew => crew.robot = "50")
  }

  tab = open_with(tournament)
  expect count(tab) == "1 observation needs a rating."
  tab.click("Rate")
  expect rows(tab) == both[1..]
}

test "a scout who takes over a rated robot needs a rating of her own" {
  tab = open_with(rated_day())
  pick(tab, 1, "30", "Ana")
  tab.click("Assign it anyway")
  expect count(tab) == "3 observations need a rating."
}

test "the open list follows another tab, whose rating is kept beside this one's note" {
  first = open_with(rated_day())
  first.click("Rate")
  first.type("Note on 40 in match 3", "Steady")

  second = open_tab("/")
  second.click("Match 5 is over")
  second.click("Rate")
  second.click("Rate 40 in match 3 as 2")

  first.press("enter")
  expect rows(first) == ["20 in Q5, seen by Ana"] + both
  expect saved(first).roster.watch_on(3, "40")?.report == Report { rating: 2, note: "Steady" }
}
