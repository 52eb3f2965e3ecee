import test_tabs { BrowserTab, css }
import ../pages { after_three_matches, open_with, pick }

with test_tabs

fn jobs(tab: BrowserTab, name: Str) -> List<Text> {
  tab.click(name)
  tab.texts(css(".job"))
}

test "a card has a scout's robot, duty or rest for each match to come" {
  tab = open_with(after_three_matches())
  pick(tab, 6, "40", "Cal")
  tab.click("Cards")
  expect tab.texts(css(".scout-card h2")) == ["Ana", "Ben", "Cal"]
  expect jobs(tab, "Ana") == ["20 Blue 1", "Free", "20 Red 1"]
  expect tab.texts(css(".scout-card li > b")) == ["Q4", "Q5", "Q6"]
  expect jobs(tab, "Ben") == ["Driving", "Queueing", "Driving"]
  expect jobs(tab, "Cal") == ["Free", "Repairs", "40 Blue 2"]
}

test "a card can show the played matches, with what was missed" {
  tab = open_with(after_three_matches(), "/?screen=cards")
  tab.click("Played matches too")
  expect jobs(tab, "Cal") == ["40 Missed", "Free", "50 Blue 2", "Free", "Repairs", "Free"]
}

test "a card is copied as a message" {
  tab = open_with(after_three_matches(), "/?screen=cards")
  tab.click("Copy Ana's card")
  expect tab.copied() == """
    Ana's scouting card
    Q4 at 9:30: Watch 20 (Blue 1)
    Q5 at 9:40: Free
    Q6 at 9:50: Watch 20 (Red 1)
    """
}
