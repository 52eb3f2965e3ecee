import test_tabs { BrowserTab, css }
import ../days { after_three_matches, small_tournament }
import ../pages { open_with, pick, toasts, watchers }
import ../rules/fixtures { ana }

with test_tabs

fn progress(tab: BrowserTab) -> List<Text> { tab.texts(css(".tile .progress small")) }

test "an observation counts once its match is over, unless it was missed" {
  tab = open_with(small_tournament())
  pick(tab, 1, "10", "Ana")
  pick(tab, 1, "30", "Ben")
  expect tab.texts(css(".idle")) == ["Free: Cal"]
  expect progress(tab) == ["Seen 0 of 2", "Seen 0 of 2", "Seen 0 of 2", "Seen 0 of 2"]
  expect tab.count(css(".tile .pips .booked")) == 2

  tab.click("Missed 30")
  expect tab.count(css(".tile .pips .booked")) == 1
  tab.click("Match 1 is over")
  expect toasts(tab) == ["Match 1 is over, with 1 observation made."]
  expect tab.texts(css(".field h2")) == ["Match 2 9:10"]
  expect progress(tab) == ["Seen 1 of 2", "Seen 0 of 2", "Seen 0 of 2", "Seen 0 of 2"]
  expect tab.count(css(".tile .pips .made")) == 1 and tab.count(css(".tile .pips i")) == 8
  expect watchers(tab, 1) == ["Ana", "Not seen", "Missed by Ben", "Not seen"]
}

test "a miss that comes to light later stops counting at once, and can be taken back" {
  tab = open_with(small_tournament())
  pick(tab, 1, "10", "Ana")
  tab.click("Match 1 is over")
  pick(tab, 1, "10", "Mark as missed")
  expect progress(tab)[0] == "Seen 0 of 2"
  pick(tab, 1, "10", "Not missed after all")
  expect progress(tab)[0] == "Seen 1 of 2"
}

test "the lead is told when a target goes out of reach" {
  tab = open_with(small_tournament())
  tab.click("Match 1 is over")
  tab.click("Match 2 is over")
  expect toasts(tab).has("60 can no longer reach its target.")
}

test "a match can be reopened, even when the day is over" {
  var tournament = small_tournament()
  tournament.roster.assign(6, "10", ana)
  tournament.roster.play_through(6)
  tab = open_with(tournament)
  expect tab.texts(css(".field h2")) == ["Every match has been played"]
  tab.click("Reopen 6")
  expect watchers(tab, 6) == ["No scout", "Our robot", "Ana", "No scout"]
  expect progress(tab) == ["Seen 0 of 2", "Seen 0 of 2", "Seen 0 of 2"]
}

test "a lead who has fallen behind can catch up in one step" {
  tab = open_with(small_tournament())
  pick(tab, 1, "10", "Ana")
  pick(tab, 3, "10", "Cal")
  tab.click("Q3")
  tab.click("Mark as played up to here")
  expect toasts(tab).has("Matches 1 to 3 are over, with 2 observations made.")
  expect tab.texts(css(".field h2")) == ["Match 4 9:30"]
}

test "a double click ends just one match" {
  tab = open_with(small_tournament())
  tab.double_click("Match 1 is over")
  expect tab.texts(css(".field h2")) == ["Match 2 9:10"]
}

test "the lead is told if reopening a match drops a scout who has left since" {
  var tournament = small_tournament()
  tournament.roster.assign(1, "10", ana)
  tournament.roster.play_through(1)
  tournament.roster.change_crew(crew => crew.scouts[ana].has_left = true)
  tab = open_with(tournament)
  tab.click("Reopen 1")
  tab.click("Reopen anyway")
  expect toasts(tab) == ["1 assignment no longer fits, and was dropped."]
}

test "a correction that puts a target out of reach is announced too" {
  tab = open_with(after_three_matches())
  pick(tab, 3, "50", "Take the scout off")
  expect toasts(tab) == ["50 can no longer reach its target."]
}

test "the day ends with how many rivals were seen enough, and by more than one scout" {
  var tournament = after_three_matches()
  tournament.roster.assign(5, "30", ana)
  tournament.roster.play_through(6)
  expect open_with(tournament).texts(css(".day-verdict dd")) == ["3 of 6", "1 of 6"]
}
