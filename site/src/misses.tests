// A miss is a record of what happened, whichever screen the lead goes on to use.
import test_tabs { BrowserTab, css }
import ./pages { call_away, choose_plan, open_with, pick, remove_scout, toasts, totals, watchers }
import ./rules/crew { Scout }
import ./rules/match_list
import ./rules/roster { Roster }
import ./rules/targets { Targets }
import ./rules/tournament { Tournament }

with test_tabs

// Every robot is booked in both matches, and then Ana misses 10 in match 1, which is on the field.
fn open_with_miss() -> BrowserTab {
  var roster = Roster()
  roster.set_schedule(match_list.read("Q1 10 20 vs 30 40\nQ2 10 30 vs 20 40").schedule)
  roster.change_crew(crew => {
    crew.scouts = ["Ana", "Ben", "Cal", "Dee", "Eli"].map(name => Scout { name })
  })

  tab = open_with(Tournament { roster, targets: Targets { usual: 2 } })
  tab.click("Fill the gaps")
  tab.click("Missed 10")
  expect watchers(tab, 1) == ["Missed by Ana", "Ben", "Cal", "Dee"]
  expect totals(tab) == [0, 7, 1, 0]
  tab
}

fn drop_notices(tab: BrowserTab) -> List<Text> { toasts(tab).filter(it => it.contains("dropped")) }

test "a miss stays when the day is planned afresh" {
  tab = open_with_miss()
  choose_plan(tab, "Plan the rest of the day afresh")
  expect watchers(tab, 1)[0] == "Missed by Ana"
  expect watchers(tab, 1)[1..].all(name => name is "Ben" | "Cal" | "Dee" | "Eli")
  expect totals(tab) == [0, 7, 1, 0]
  tab.click("Match 1 is over")
  expect totals(tab) == [3, 4, 0, 1]
  expect tab.texts(css(".unreachable .entry > b")) == ["10"]
  expect tab.texts(css(".unreachable .why")) == ["0 seen and 1 to play can't make 2"]
}

test "a miss stays when the bookings are cleared and filled again" {
  tab = open_with_miss()
  choose_plan(tab, "Clear all bookings")
  expect watchers(tab, 1) == ["Missed by Ana", "No scout", "No scout", "No scout"]
  expect watchers(tab, 2) == ["No scout", "No scout", "No scout", "No scout"]
  expect totals(tab) == [0, 0, 8, 0]
  tab.reload()
  tab.click("Fill the gaps")
  expect watchers(tab, 1)[0] == "Missed by Ana"
  expect totals(tab) == [0, 7, 1, 0]
}

test "a miss stays when its scout is called away, and nobody is booked in her place" {
  tab = open_with_miss()
  call_away(tab, "Ana")
  expect tab.is_visible("Repairs, Q1")
  tab.click("Board")
  expect watchers(tab, 1)[0] == "Missed by Ana"
  expect drop_notices(tab).is_empty()
  tab.reload()
  tab.click("Fill the gaps")
  expect toasts(tab) == ["Nothing was booked. Another 1 won't fit around the duties and bookings."]
  expect tab.texts(css(".idle")) == ["Free: Eli"]
  tab.click("Match 1 is over")
  expect totals(tab) == [3, 4, 0, 1]
  tab.click("Scouts")
  expect tab.texts(css("#scout-0 .load")) == ["0 seen · 1 missed · 1 booked"]
}

test "withdrawing a miss doesn't book a scout who is on duty" {
  tab = open_with_miss()
  call_away(tab, "Ana")
  expect tab.is_visible("Repairs, Q1")
  tab.click("Board")
  tab.click("Missed 10")
  expect watchers(tab, 1)[0] == "No scout"
  expect drop_notices(tab) == ["1 assignment no longer fits, and was dropped."]
  expect totals(tab) == [0, 7, 1, 0]
  tab.click("Undo")
  expect watchers(tab, 1)[0] == "Missed by Ana"
}

test "choosing the scout who is already ticked leaves a miss as it is" {
  tab = open_with_miss()
  tab.click("Match 1 is over")
  pick(tab, 1, "10", "Ana")
  expect watchers(tab, 1)[0] == "Missed by Ana"
  expect totals(tab) == [3, 4, 0, 1]
  pick(tab, 1, "10", "Not missed after all")
  expect totals(tab) == [4, 4, 0, 0]
}

test "choosing the scout who is already ticked for a booking is no step to undo" {
  tab = open_with_miss()
  pick(tab, 1, "20", "Ben")
  tab.click("Undo")
  expect watchers(tab, 1) == ["Ana", "Ben", "Cal", "Dee"]
}

test "another scout can take over a missed robot by hand" {
  tab = open_with_miss()
  pick(tab, 1, "10", "Eli")
  tab.click("Match 1 is over")
  expect totals(tab) == [4, 4, 0, 0]
  tab.click("Robot 10")
  expect tab.texts(css(".verdict")) == ["1 match left, with 1 booked. Only Eli has seen it."]
}

test "a miss stays when its scout has left and its match is reopened" {
  tab = open_with_miss()
  tab.click("Match 1 is over")
  remove_scout(tab, "Ana")
  tab.click("Board")
  tab.click("Reopen 1")
  tab.click("Fill the gaps")
  expect watchers(tab, 1)[0] == "Missed by Ana"
  tab.click("Match 1 is over")
  expect totals(tab)[0] == 3
  expect tab.texts(css(".unreachable .entry > b")) == ["10"]
}

test "a scout who leaves drops only her booking, until her miss is withdrawn" {
  tab = open_with_miss()
  remove_scout(tab, "Ana")
  tab.click("Board")
  expect drop_notices(tab) == ["1 assignment no longer fits, and was dropped."]
  tab.reload()
  pick(tab, 1, "10", "Not missed after all")
  expect watchers(tab, 1)[0] == "No scout"
  expect drop_notices(tab) == ["1 assignment no longer fits, and was dropped."]
}
