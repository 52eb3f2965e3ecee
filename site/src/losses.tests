// The lead is asked before she loses an observation that she hasn't taken off herself.
import test_tabs { BrowserTab, css, open_tab }
import ./pages { after_three_matches, open_with, six_matches }

with test_tabs

fn questions(tab: BrowserTab) -> List<Text> { tab.texts(css("dialog h2")) }

fn reopen_from(tab: BrowserTab, number: Int) {
  tab.click("Q{number}")
  tab.click("Reopen from here")
}

test "reopening asks before it loses what a scout saw before she left" {
  tab = open_with(after_three_matches(), "/?screen=scouts")
  tab.click("Remove Ana")
  tab.click("Board")
  reopen_from(tab, 1)
  expect questions(tab) == ["Lose 2 observations?"]
  tab.click("Cancel")
  expect tab.texts(css(".plan h2")) == ["4 of 12 observations"]
}

test "a list asks again if another tab has added to what it would lose" {
  tab = open_with(after_three_matches(), "/?screen=setup")
  tab.type("Match list", six_matches.replace("Q3 ", "Q7 ").replace("Q4 ", "Q8 "))
  tab.click("Use this list")
  expect questions(tab) == ["Lose 1 observation?"]
  open_tab("/").click("Match 4 is over")
  tab.click("Use it anyway")
  expect questions(tab) == ["Lose 2 observations?"]
}
