import test_tabs { BrowserTab, css, open_tab }
import ../days { after_three_matches, before_lunch }
import ../pages { open_with, pick, read_card, remove_scout }
import ../rules/fixtures { ana }

with test_tabs

// A sheet's width inside its margins, in pixels.
const paper_width = 720

test "a card has a scout's robot, duty or rest for each match to come" {
  tab = open_with(after_three_matches())
  pick(tab, 6, "40", "Cal")
  tab.click("Cards")
  expect tab.texts(css(".scout-card h2")) == ["Ana", "Ben", "Cal"]
  expect read_card(tab, "Ana") == ["20 Blue 1", "Free", "20 Red 1"]
  expect tab.texts(css(".scout-card li > b")) == ["Q4", "Q5", "Q6"]
  expect read_card(tab, "Ben") == ["Driving", "Queueing", "Driving"]
  expect read_card(tab, "Cal") == ["Free", "Repairs", "40 Blue 2"]
}

test "a card can show the played matches, with what was missed" {
  tab = open_with(after_three_matches(), "/?screen=cards")
  tab.click("Played matches too")
  expect read_card(tab, "Cal") == ["40 Missed", "Free", "50 Blue 2", "Free", "Repairs", "Free"]
}

test "a miss doesn't hide a duty that's still to come" {
  var tournament = after_three_matches()
  tournament.roster.set_missed(4, "20", true)
  tournament.roster.change_crew(crew => crew.scouts[ana].drives = true)
  tab = open_with(tournament, "/?screen=cards")
  expect read_card(tab, "Ana") == ["20 Missed", "Driving", "Queueing", "Driving"]
  tab.click("Copy Ana's card")
  expect (tab.copied() else "").lines()[1] == "Q4 at 9:30: Missed 20 (Blue 1), Driving"
}

test "the screen goes back to everyone's cards if the chosen scout leaves" {
  tab = open_with(before_lunch(), "/?screen=cards")
  tab.click("Cal")
  expect tab.texts(css(".scout-card h2")) == ["Cal"]
  remove_scout(open_tab("/"), "Cal")
  expect tab.texts(css("[role=tab][aria-selected=true]")) == ["Everyone"]
  expect tab.texts(css(".scout-card h2")) == ["Ana", "Ben"]
}

test "a card is copied as a message" {
  tab = open_with(after_three_matches(), "/?screen=cards")
  tab.click("Copy Ana's card")
  expect tab.copied() == """
    Ana's scouting card
    Q4 at 9:30: Watch 20 (Blue 1)
    Q5 at 9:40: Free
    Q6 at 9:50: Watch 20 (Red 1)
    """
}

test "only the cards are printed, with all of their lines" {
  tab = open_with(after_three_matches(), "/?screen=cards")
  tab.click("Copy Ana's card")
  extras = ["nav", "h1", ".card-tools", ".scout-card button", ".toast"]
  expect extras.all(it => not tab.texts(css(it)).is_empty())

  tab.set_printing(true)
  expect extras.filter(it => not tab.texts(css(it)).is_empty()).is_empty()
  expect tab.texts(css(".scout-card h2")) == ["Ana", "Ben", "Cal"]
  expect tab.texts(css(".job")) == [
    "20 Blue 1", "Free", "20 Red 1", "Driving", "Queueing", "Driving", "Free", "Repairs", "Free",
  ]
}

test "the chosen scout's card is printed alone, with room for notes beside each robot" {
  tab = open_with(after_three_matches(), "/?screen=cards")
  tab.click("Ana")
  tab.resize(paper_width, 960)
  tab.set_printing(true)
  expect tab.texts(css(".scout-card h2")) == ["Ana"]
  expect not tab.overflows_horizontally(css("html"))

  (lines, robots) = (tab.bounding_boxes(css("li:has(.watch)")), tab.bounding_boxes(css(".watch")))
  expect robots.size == 2
  for at, line in lines {
    room = line.x + line.width - (robots[at].x + robots[at].width)
    expect room > F64(paper_width) / 2.0 and line.height > 40.0
  }
}

test "a printed card has 1 to 5 to circle beside each robot to watch, and still room for notes" {
  tab = open_with(after_three_matches(), "/?screen=cards")
  tab.click("Played matches too")
  expect read_card(tab, "Cal")[..3] == ["40 Missed", "Free", "50 Blue 2"]
  expect tab.texts(css(".to-circle")).is_empty()

  tab.resize(paper_width, 960)
  tab.set_printing(true)
  expect tab.texts(css(".to-circle > *")) == ["1", "2", "3", "4", "5"]
  (robot, ratings) =
    (tab.bounding_boxes(css(".watch"))[1], tab.bounding_boxes(css(".to-circle"))[0])
  expect ratings.x > robot.x + robot.width and (ratings.y - robot.y).abs() < 10.0
  expect ratings.x + ratings.width < F64(paper_width) * 0.6
}
