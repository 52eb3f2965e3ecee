import test_tabs { css }
import ../days { after_three_matches, before_lunch, small_tournament }
import ../pages { open_with, pick, toasts }

with test_tabs

test "the robots that are running out are listed, with the most pressing first" {
  tab = open_with(after_three_matches())
  expect tab.texts(css(".running-out .entry > b")) == ["40", "50", "30", "20"]
  expect tab.texts(css(".running-out .why")) == [
    "Needs 2 more from 2 matches, with 2 to book",
    "Needs 1 more from 1 match, with 1 to book",
    "Needs 1 more from 2 matches, with 1 to book",
    "Needs 2 more from 2 matches",
  ]
  expect tab.texts(css(".urgent b")) == ["30", "40", "30", "50", "40"]
}

test "a robot's open matches stand out until it has enough bookings" {
  tab = open_with(after_three_matches())
  expect tab.texts(css("#match-5 .urgent > b")) == ["40", "30", "50"]
  pick(tab, 4, "30", "Cal")
  expect tab.texts(css("#match-5 .urgent > b")) == ["40", "50"]
}

test "one scout's opinion is flagged until another has really seen the robot" {
  tab = open_with(after_three_matches())
  expect tab.texts(css(".one-opinion .entry > b")) == ["10", "30", "50"]
  expect tab.texts(css(".one-opinion .why"))[1] == "Only Ben, and nobody else is booked"

  pick(tab, 5, "10", "Ana")
  expect tab.texts(css(".one-opinion .entry > b")) == ["10", "30", "50"]
  pick(tab, 6, "10", "Cal")
  expect tab.texts(css(".one-opinion .entry > b")) == ["30", "50"]
  expect tab.texts(css(".robot-chips > *")) == ["10 in Q6"]
  expect tab.texts(css(".one-opinion .count")) == ["3"]

  pick(tab, 3, "10", "Ben")
  expect tab.texts(css(".one-opinion .count")) == ["2"]
}

test "a second opinion is the first booking of another scout that hasn't been missed" {
  tab = open_with(after_three_matches())
  pick(tab, 5, "30", "Ana")
  pick(tab, 4, "30", "Cal")
  expect tab.texts(css(".robot-chips > *")) == ["30 in Q4"]
  tab.click("Missed 30")
  expect tab.texts(css(".robot-chips > *")) == ["30 in Q5"]
}

test "a target is unreachable once the sum falls short, and not before" {
  tab = open_with(after_three_matches())
  expect tab.texts(css(".unreachable .entry > b")) == ["60"]
  expect tab.texts(css(".unreachable .why")) == ["0 seen and 1 to play can't make 2"]
  expect tab.count(css(".unreachable .pips .lost")) == 1

  pick(tab, 3, "50", "Mark as missed")
  expect tab.texts(css(".unreachable .entry > b")) == ["50", "60"]
  pick(tab, 2, "60", "Cal")
  expect tab.texts(css(".unreachable .entry > b")) == ["50"]
}

test "a miss that's marked once the day is over leaves one opinion, and no match to mend it" {
  tab = open_with(before_lunch())
  tab.click("Q5")
  tab.click("Mark as played up to here")
  pick(tab, 5, "40", "Mark as missed")
  expect toasts(tab).has("40 can no longer reach its target.")
  expect tab.texts(css(".one-opinion .entry > b, .unreachable .entry > b")) == ["40", "40"]
  expect tab.texts(css(".one-opinion .why")) == ["Only Ana, with no match left"]
  expect tab.texts(css(".unreachable .why")) == ["1 seen and 0 to play can't make 2"]
  tab.click("Cards")
  expect tab.texts(css(".scout-card > p"))
    == List<Text>.filled(3, "There are no matches left. Thank you!")
}

test "before the first match, nothing is unreachable and nobody has an opinion" {
  tab = open_with(small_tournament())
  expect tab.count(css(".unreachable")) == 0
  expect tab.is_visible("No robot rests on one scout's word.")
}

test "a long list is folded until it's asked for" {
  var tournament = small_tournament()
  for rival in tournament.targets.coverages(tournament.roster) {
    tournament.targets.set(rival.robot, rival.remaining)
  }

  tab = open_with(tournament)
  expect tab.texts(css(".running-out .count")) == ["6"]
  expect tab.texts(css(".running-out .entry > b")).size == entries_shown
  tab.click("Show 1 more")
  expect tab.texts(css(".running-out .entry > b")).size == 6
}
