import test_tabs { css }
import ../days { after_three_matches, small_tournament }
import ../pages { choose_plan, open_with, pick, saved, toasts, watchers }
import ../rules/crew { Crew, Scout }
import ../rules/fixtures { ana, ben }
import ../rules/match_list
import ../rules/roster { Roster }
import ../rules/targets { Targets }
import ../rules/tournament { Tournament }

with test_tabs

test "the totals account for every observation that's wanted, and for no extra one" {
  tab = open_with(after_three_matches())
  pick(tab, 3, "10", "Ben")
  pick(tab, 5, "10", "Ana")
  expect tab.texts(css(".plan h2")) == ["4 of 12 observations"]
  expect tab.texts(css(".legend li")) == ["4 made", "2 booked", "5 still to book", "1 out of reach"]
  for (share, count) in [("made", 4), ("booked", 2), ("to_book", 5), ("out_of_reach", 1)] {
    style = tab.attribute(css(".shares [data-share={share}]"), "style") else ""
    expect style.contains("flex-grow: {count};")
  }
}

test "filling the gaps keeps the lead's own choices, and can be done twice" {
  tab = open_with(small_tournament())
  pick(tab, 1, "40", "Cal")
  tab.click("Fill the gaps")
  expect watchers(tab, 1)[3] == "Cal"
  expect tab.texts(css(".legend li"))
    == ["0 made", "12 booked", "0 still to book", "0 out of reach"]
  tab.click("Fill the gaps")
  expect toasts(tab).has("Nothing was booked. Every target that's in reach is covered.")
}

test "the lead is told when there are too few scouts" {
  tab = open_with(after_three_matches())
  tab.click("Fill the gaps")

  // Cal is free in matches 4 and 6, and Ana in match 5.
  expect toasts(tab)
    == ["Booked 3 observations. Another 2 won't fit around the duties and bookings."]
}

test "clearing the bookings or planning afresh leaves what's been seen" {
  tab = open_with(after_three_matches())
  choose_plan(tab, "Plan the rest of the day afresh")
  expect toasts(tab)
    == ["Booked 5 observations. Another 2 won't fit around the duties and bookings."]
  choose_plan(tab, "Clear all bookings")
  expect tab.texts(css(".legend li")) == ["4 made", "0 booked", "7 still to book", "1 out of reach"]
}

test "a rival that's booked twice gets both scouts, where a swap allows that" {
  list = """
    Q1 10 20 vs 30 50
    Q2 1 10 vs 20 30
    Q3 1 20 vs 30 40
    Q4 10 20 vs 40 50
    Q5 10 20 vs 40 50
    """
  scouts: List<Scout> = [Scout { name: "Ana", drives: true }, Scout { name: "Ben" }]
  var roster = Roster(crew: Crew { robot: "1", scouts, queue_margin: 0 })
  roster.set_schedule(match_list.read(list).schedule)
  tab = open_with(Tournament { roster, targets: Targets { usual: 2 } })
  tab.click("Fill the gaps")
  expect tab.texts(css(".legend li")) == ["0 made", "8 booked", "2 still to book", "0 out of reach"]

  planned = saved(tab).roster
  eyes = planned.rivals().map(robot => planner.eyes_on(planned, robot).sorted())
  expect eyes.count(it => it == [ana, ben]) == 3 and eyes.count(it => it.size == 1) == 2
}
