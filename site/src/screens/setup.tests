import test_tabs { BrowserTab, css }
import ../days { after_three_matches, before_lunch, lunch_matches, round_robin, six_matches }
import ../pages { enter, open_sheet, open_with, toasts, totals, use_list, watchers }

with test_tabs

fn open_setup() -> BrowserTab { open_with(after_three_matches(), "/?screen=setup") }

fn alerts(tab: BrowserTab) -> List<Text> { tab.texts(css(".preview .alert")) }

test "the list in use is shown and summed up" {
  tab = open_setup()
  expect tab.value("Match list") == six_matches and tab.is_disabled("Use this list")
  expect tab.texts(css(".summary")) == ["6 matches and 7 robots. Match 1 is 10 20 against 30 40."]
  expect tab.is_visible("We play in 2 matches.")
}

test "a faulty or empty list can't be used, and waits while the lead looks elsewhere" {
  tab = open_setup()
  tab.type("Match list", "")
  expect tab.is_disabled("Use this list")
  tab.type("Match list", "Day 2\n1 10 20 30 40\n2 10 20 30")
  tab.click("Board")
  tab.click("Setup")
  expect alerts(tab) == ["Line 3 has 3 robots after its match number, and needs 4 or 6."]
  expect tab.texts(css(".skipped")) == ["Skipped 1 line with no match, such as “Day 2”."]
  expect tab.is_disabled("Use this list")
  tab.click("Discard changes")
  expect tab.value("Match list") == six_matches
}

test "a revised list says what it will drop, and keeps the rest" {
  tab = open_setup()
  tab.type("Match list", six_matches.replace("20 99", "70 99") + "\nQ9 10 20 30 40")
  expect alerts(tab) == [
    "Match numbers missing from the list: 7 to 8.",
    "Check for typos or scores. These play only once: 70.",
    "This list would drop 1 assignment.",
    "Matches up to 3 stay played. For another event, start a new tournament first.",
  ]
  tab.click("Use this list")
  tab.click("Board")
  expect watchers(tab, 4)[2] == "Ana"
  expect watchers(tab, 6) == ["No scout", "Our robot", "No scout", "No scout"]
  expect watchers(tab, 9).size == 4
}

test "a revised list names the rival that it puts out of reach, and not one that it adds" {
  tab = open_setup()
  use_list(tab, six_matches.replace("30 50", "30 70"))
  expect toasts(tab).filter(it => it.contains("reach")) == ["50 can no longer reach its target."]
}

test "the lead is asked before a list loses observations" {
  tab = open_setup()
  use_list(tab, six_matches.replace("Q1 ", "Q7 "))
  expect tab.is_visible("Lose 2 observations?")
  tab.click("Cancel")
  expect tab.is_disabled("Undo")
  tab.click("Use this list")
  tab.click("Use it anyway")
  tab.click("Board")
  expect tab.texts(css(".legend li"))[0] == "2 made"
}

test "our team's number is checked, and a wrong one loses no observation" {
  tab = open_setup()
  enter(tab, "Our team's number", "the best")
  expect tab.value("Our team's number") == "99"
  enter(tab, "Our team's number", "frc77")
  expect tab.is_visible("77 isn't in the match list.")
  expect tab.texts(css(".first-steps li:not(.done) a")) == ["Give your team's number"]
  enter(tab, "Our team's number", "10")
  enter(tab, "Our team's number", "99")
  tab.click("Board")
  expect tab.texts(css(".legend li"))[0] == "4 made"
}

test "the target and the length of each duty can be changed" {
  tab = open_setup()
  enter(tab, "Observations of each rival", "3")
  expect toasts(tab) == ["20, 40, 50 can no longer reach their targets."]
  enter(tab, "Matches that drivers spend queueing", "0")
  enter(tab, "Matches that the pit crew spends on repairs", "2")
  tab.click("Board")
  expect tab.texts(css(".plan h2")) == ["4 of 18 observations"]
  expect tab.texts(css("#match-5 .duties li")) == ["Repairs: Cal"]
  expect tab.texts(css("#match-6 .duties li")) == ["Driving: Ben", "Repairs: Cal"]
}

test "a robot that's put back to the usual target follows it, and only that carries over" {
  set_time_limit(2m)
  tab = open_with(before_lunch())
  for (robot, target) in [("10", "4"), ("10", "2"), ("20", "1")] {
    open_sheet(tab, robot)
    enter(tab, "Target for this robot", target)
    tab.click("Close")
  }

  tab.click("Setup")
  enter(tab, "Observations of each rival", "3")
  tab.click("Board")
  expect tab.texts(css(".plan h2")) == ["2 of 10 observations"] and totals(tab) == [2, 5, 3, 0]

  for button in ["Setup", "New tournament", "Start a new one"] { tab.click(button) }
  use_list(tab, lunch_matches)
  tab.click("Board")
  expect tab.texts(css(".plan h2")) == ["0 of 12 observations"]
}

test "with no team's number every robot is a rival, and five that go out of reach are counted" {
  tab = open_with(before_lunch(), "/?screen=setup")
  enter(tab, "Observations of each rival", "1")
  enter(tab, "Our team's number", "")
  expect tab.is_visible("5 rivals · 1 of 5 matches played")
  enter(tab, "Observations of each rival", "9")
  expect toasts(tab) == ["5 robots can no longer reach their targets."]
}

test "Undo puts the earlier list back in the editor" {
  tab = open_setup()
  use_list(tab, six_matches + "\n7,10,20,30,40")
  expect tab.value("Match list") == six_matches + "\nQ7  10 20  vs  30 40"
  tab.click("Undo")
  expect tab.value("Match list") == six_matches
}

test "a list that had blue first keeps its stations when a match is added after a reload" {
  tab = open_with(round_robin(), "/?screen=setup")
  tab.type("Match list", "Match Blue 1 Blue 2 Red 1 Red 2\nQ1 10 20 30 40\nQ2 red 10 30 blue 20 40")
  expect tab.texts(css(".summary .red, .summary .blue")) == ["30 40", "10 20"]
  tab.click("Use this list")
  tab.reload()
  use_list(tab, tab.value("Match list") + "\nQ3 10 40 vs 20 30")
  tab.click("Board")
  for (number, red, blue) in [(1, "30 40", "10 20"), (2, "10 30", "20 40"), (3, "10 40", "20 30")] {
    expect tab.texts(css("#match-{number} .red b")).join(" ") == red
    expect tab.texts(css("#match-{number} .blue b")).join(" ") == blue
  }
}
