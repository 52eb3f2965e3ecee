// What was seen in a match counts as booked once it's reopened, but doesn't go as a booking would.
import test_tabs { BrowserTab, css, open_tab }
import ./days { after_three_matches, round_robin, six_matches }
import ./pages {
  agree, call_away, choose_plan, enter, open_with, pick, questions, remove_scout, saved, toasts,
  totals, use_list, watchers,
}
import ./rules/crew { Absence }
import ./rules/fixtures { ana, cal }
import ./rules/tournament { Tournament }

with test_tabs

const nobody: List<Text> = ["No scout", "No scout", "No scout", "No scout"]

// Ana saw 30 and Ben saw 40 in match 1, which is on the field again.
fn open_reopened() -> BrowserTab {
  tab = open_with(round_robin())
  pick(tab, 1, "30", "Ana")
  pick(tab, 1, "40", "Ben")
  tab.click("Match 1 is over")
  tab.click("Reopen 1")
  expect totals(tab) == [0, 2, 6, 0]
  tab
}

test "planning afresh and clearing ask, even after a reload, until the match is ended again" {
  tab = open_reopened()
  tab.reload()
  for choice in ["Plan the rest of the day afresh", "Clear all bookings"] {
    choose_plan(tab, choice)
    expect questions(tab) == ["Lose 2 observations?"]
    tab.click("Cancel")
    expect watchers(tab, 1) == ["No scout", "No scout", "Ana", "Ben"]
    expect watchers(tab, 2) == nobody and watchers(tab, 3) == nobody
  }

  tab.click("Match 1 is over")
  expect totals(tab) == [2, 0, 6, 0]
  choose_plan(tab, "Plan the rest of the day afresh")
  expect questions(tab).is_empty() and totals(tab) == [2, 4, 2, 0]
}

test "a scout's leaving asks about what she saw, and so does a duty in that match" {
  tab = open_reopened()
  before = saved(tab)
  remove_scout(tab, "Ana")
  expect questions(tab) == ["Lose 1 observation?"]
  tab.click("Cancel")
  expect tab.is_visible("Remove Ana") and saved(tab) == before

  remove_scout(tab, "Ana")
  tab.click("Change it anyway")
  tab.click("Board")
  expect watchers(tab, 1)[2..] == ["No scout", "Ben"]

  tab.click("Undo")
  call_away(tab, "Ana", from: 1)
  expect questions(tab) == ["Lose 1 observation?"]
  tab.click("Cancel")
  expect saved(tab) == before
  call_away(tab, "Ana", from: 2)
  expect questions(tab).is_empty() and tab.is_visible("Repairs, Q2")
}

test "a robot is given out by hand unasked, and a booking made since is no observation" {
  tab = open_reopened()
  pick(tab, 1, "10", "Ben")
  expect questions(tab).is_empty()
  expect watchers(tab, 1) == ["Ben", "No scout", "Ana", "No scout"]
  pick(tab, 2, "20", "Ana")
  choose_plan(tab, "Clear all bookings")
  expect questions(tab) == ["Lose 1 observation?"]
  tab.click("Clear them anyway")
  for number in 1..=3 { expect watchers(tab, number) == nobody }
  expect totals(tab) == [0, 0, 8, 0]
}

test "a miss is marked unasked, and is an observation once it's withdrawn" {
  tab = open_reopened()
  pick(tab, 1, "10", "Ben")
  for robot in ["10", "30"] { tab.click("Missed {robot}") }
  choose_plan(tab, "Clear all bookings")
  expect questions(tab).is_empty()
  for robot in ["10", "30"] { tab.click("Missed {robot}") }
  tab.reload()
  choose_plan(tab, "Plan the rest of the day afresh")
  expect questions(tab) == ["Lose 2 observations?"]
  tab.click("Plan it anyway")
  expect toasts(tab)
    == ["Booked 6 observations. Another 2 won't fit around the duties and bookings."]
}

test "clearing asks again if another tab reopens more meanwhile" {
  var tournament = after_three_matches()
  tournament.roster.reopen(2)
  tab = open_with(tournament)
  choose_plan(tab, "Clear all bookings")
  expect questions(tab) == ["Lose 2 observations?"]
  open_tab("/").click("Reopen 1")
  tab.click("Clear them anyway")
  expect questions(tab) == ["Lose 4 observations?"]
}

const earlier_save = `{"name":"","roster":{"schedule":{"matches":[{"number":1,"time":"","red":["10","20"],"blue":["30","40"]}]},"crew":{"robot":"","scouts":[{"name":"Ana","drives":false,"repairs":false,"absences":[],"has_left":false}],"queue_margin":2,"repair_margin":2},"played_through":1,"watches":[{"number":1,"robot":"30","scout":0,"is_missed":false}]},"targets":{"usual":1,"own":{}},"is_sample":false}`

test "a save from before reopening was remembered opens, and what it saw is asked about" {
  tab = open_with(round_robin())
  tab.store(:unsent, "tournament", earlier_save)
  tab.reload()
  expect totals(tab) == [1, 0, 0, 3]
  tab.click("Reopen 1")
  choose_plan(tab, "Clear all bookings")
  expect questions(tab) == ["Lose 1 observation?"]
}

// The whole day is played and then reopened. Ana saw 10 in Q1 and Q2, 20 in Q4 and Q6, and 30 in
// Q5. Ben saw 30 in Q1. Cal saw 50 in Q3 and 10 in Q6, and missed 40 in Q1, when he was at judging.
fn reopened_day() -> Tournament {
  var tournament = after_three_matches()
  edit roster = tournament.roster
  roster.play_through(6)
  for (number, robot, scout) in [(5, "30", ana), (6, "10", cal)] {
    roster.assign(number, robot, scout) catch _ { panic("these are played") }
  }

  roster.change_crew(crew => crew.scouts[cal].absences.push(Absence {
    duty: :judging,
    first: 1,
    last: 1,
  }))

  roster.reopen(1)
  tournament
}

// Each control that can drop an assignment which the lead hasn't picked out.
table Move      | screen: Str | lost: Int {
  plan_afresh   | "board"     | 8
  clear         | "board"     | 8
  withdraw_miss | "board"     | 1
  leave         | "scouts"    | 2
  drive         | "scouts"    | 3
  repair        | "scouts"    | 1
  call_away     | "scouts"    | 1
  team_number   | "setup"     | 4
  queue_longer  | "setup"     | 1
  repair_longer | "setup"     | 1
  revise_list   | "setup"     | 2
}

const team_field = "Our team's number"
const queue_field = "Matches that drivers spend queueing"
const repair_field = "Matches that the pit crew spends on repairs"

fn Move.make(self, tab: BrowserTab) {
  match self {
    :plan_afresh => choose_plan(tab, "Plan the rest of the day afresh")
    :clear => choose_plan(tab, "Clear all bookings")
    :withdraw_miss => tab.click("Missed 40")
    :leave => remove_scout(tab, "Cal")
    :drive => tab.click("Ana drives")
    :repair => tab.click("Ana repairs")
    :call_away => call_away(tab, "Ana", from: 2)
    :team_number => enter(tab, team_field, "30")
    :queue_longer => enter(tab, queue_field, "3")
    :repair_longer => enter(tab, repair_field, "2")
    :revise_list => use_list(tab, six_matches.replace("Q6 ", "Q7 "))
  }
}

// What the screen's fields hold, which isn't in its text.
fn entries(tab: BrowserTab, screen: Str) -> List<Text> {
  match screen {
    "scouts" => ["Ana drives", "Ana repairs"].map(label => "{tab.is_checked(label)}")
    "setup" => [team_field, queue_field, repair_field].map(label => tab.value(label))
    else => []
  }
}

test "every control asks about what it would lose, and does nothing unless she agrees" {
  set_time_limit(3m)
  move = each(Move.all)
  tab = open_with(reopened_day(), "/?screen={move.screen}")
  (shown, entered) = (tab.screen(), entries(tab, move.screen))
  move.make(tab)
  expect questions(tab) == ["Lose {move.lost.with_noun("observation", "observations")}?"]
  tab.click("Cancel")
  expect saved(tab) == reopened_day() and tab.is_disabled("Undo")

  // No field goes on showing what she declined, but a list that she typed is kept.
  expect entries(tab, move.screen) == entered
  expect move == :revise_list or tab.screen() == shown

  move.make(tab)
  agree(tab)
  expect reopened_day().roster.watches.count(it => not saved(tab).roster.watches.has(it))
    == move.lost
  tab.click("Undo")
  expect saved(tab) == reopened_day()
}
