import test_tabs { BrowserTab, css, open_tab }
import ../pages { open_with, pick, round_robin, watchers }

with test_tabs

fn shown_span(tab: BrowserTab) -> (Text, Text) { (tab.value("From"), tab.value("Through")) }

test "an open form moves up to the match on the field when another tab ends its own" {
  tab = open_with(round_robin())
  pick(tab, 2, "30", "Ana")
  tab.click("Scouts")
  tab.click("Call Ana away")
  open_tab("/").click("Match 1 is over")
  expect shown_span(tab) == ("2", "2")
  tab.click("Call away")
  expect tab.texts(css(".absence")) == ["Repairs, Q2"]
  tab.click("Board")
  expect watchers(tab, 2)[1] == "No scout"
}
