// The lead is asked before she loses a report, or an observation that she hasn't taken off herself.
import json
import test_tabs { BrowserTab, css, open_tab }
import ./days { after_three_matches, before_lunch, rated_day, rated_matches, six_matches }
import ./pages {
  agree, choose_plan, enter, open_menu, open_with, pick, questions, remove_scout, saved, toasts,
  totals, use_list, watchers,
}
import ./rules/crew { Absence, Crew }
import ./rules/fixtures { ana, ben, cal }
import ./rules/roster { Watch }

with test_tabs

fn reopen_from(tab: BrowserTab, number: Int) {
  tab.click("Q{number}")
  tab.click("Reopen from here")
}

test "reopening asks before it loses what a scout saw before she left" {
  tab = open_with(after_three_matches())
  remove_scout(tab, "Ana")
  tab.click("Board")
  reopen_from(tab, 1)
  expect questions(tab) == ["Lose 2 observations?"]
  tab.click("Cancel")
  expect tab.texts(css(".plan h2")) == ["4 of 12 observations"]
}

test "a list asks again if another tab has added to what it would lose" {
  tab = open_with(after_three_matches())
  use_list(tab, six_matches.replace("Q3 ", "Q7 ").replace("Q4 ", "Q8 "))
  expect questions(tab) == ["Lose 1 observation?"]
  open_tab("/").click("Match 4 is over")
  tab.click("Use it anyway")
  expect questions(tab) == ["Lose 2 observations?"]
}

// What may have happened to the crew since the matches were played.
type Since = nothing | one_left | one_drives | one_called_away | new_team_number

fn Since.apply(self, edit crew: Crew) {
  match self {
    :nothing => {}
    :one_left => crew.scouts[ana].has_left = true
    :one_drives => crew.scouts[cal].drives = true
    :one_called_away =>
      crew.scouts[ben].absences.push(Absence { duty: :judging, first: 1, last: 6 })
    :new_team_number => crew.robot = "10"
  }
}

type Move = reopen_last | reopen_all | use_list

fn Move.make(self, tab: BrowserTab) {
  match self {
    :reopen_last => tab.click("Reopen 3")
    :reopen_all => reopen_from(tab, 1)
    :use_list => use_list(tab, "1 10 2 3 4")
  }
}

test "the observations that go are just those that the lead was asked about" {
  set_time_limit(2m)
  (since, move) = (each(Since.all), each(Move.all))
  var before = after_three_matches()
  before.roster.change_crew(crew => since.apply(edit crew))
  tab = open_with(before)
  move.make(tab)
  asked = questions(tab)
  if not asked.is_empty() {
    tab.click("Cancel")
    expect saved(tab) == before
    move.make(tab)
    agree(tab)
  }

  after = saved(tab)
  lost = before.roster.watches.count(it => {
    is_kept = after.roster.watches.any(kept => Watch { ..kept, was_made: false } == it)
    it.number <= 3 and not it.is_missed and not is_kept
  })

  expect after != before
  expect asked.size == Int(lost > 0)
  expect asked.all(it => it == "Lose {lost.with_noun("observation", "observations")}?")
}

fn report_count(tab: BrowserTab) -> Int { saved(tab).roster.watches.count(it => it.has_report()) }

test "a change by hand asks about the reports that it would drop, and hands none on" {
  tab = open_with(rated_day())
  pick(tab, 1, "30", "Ana")
  expect questions(tab) == ["Lose 2 reports?"]
  tab.click("Cancel")
  expect saved(tab) == rated_day() and tab.is_disabled("Undo")

  pick(tab, 1, "30", "Ana")
  tab.click("Assign it anyway")
  expect saved(tab).roster.watch_on(1, "30") == Watch { number: 1, robot: "30", scout: ana }

  pick(tab, 3, "40", "Take the scout off")
  pick(tab, 4, "50", "Ana")
  expect questions(tab).is_empty() and report_count(tab) == 7
  pick(tab, 4, "50", "Take the scout off")
  expect questions(tab) == ["Lose 1 report?"]
  tab.click("Take them off anyway")
  expect report_count(tab) == 6
}

test "a change by hand explains which report would go, and then needs no notice" {
  tab = open_with(before_lunch())
  pick(tab, 1, "20", "Ana")
  expect questions(tab) == ["Lose 1 report?"]
  expect tab.texts(css("dialog p")) == [
    "This scout would take over 20, and leave any other robot in match 1. A rating or a note goes when its scout no longer has that robot in that match.",
  ]
  tab.click("Assign it anyway")
  expect watchers(tab, 1) == ["Not seen", "Ana", "Not seen", "Not seen"]
  expect totals(tab) == [1, 6, 1, 0] and toasts(tab).is_empty()
}

test "a revised list asks about a report that's kept under a miss" {
  tab = open_with(rated_day())
  pick(tab, 3, "10", "Mark as missed")
  expect questions(tab).is_empty()
  use_list(tab, rated_matches.replace("Q3 10", "Q3 50"))
  expect questions(tab) == ["Lose 1 report?"]
  tab.click("Cancel")
  tab.visit("/")
  pick(tab, 3, "10", "Not missed after all")
  expect saved(tab) == rated_day()
}

test "one question covers both the observations and the reports in reopened matches" {
  tab = open_with(rated_day())
  for number in [4, 3] { tab.click("Reopen {number}") }
  expect questions(tab).is_empty() and report_count(tab) == 9
  reopened = saved(tab)

  for choice in ["Plan the rest of the day afresh", "Clear all bookings"] {
    choose_plan(tab, choice)
    expect questions(tab) == ["Lose 4 observations and 3 reports?"]
    tab.click("Cancel")
  }

  remove_scout(tab, "Ana")
  expect questions(tab) == ["Lose 2 observations and 2 reports?"]
  tab.click("Cancel")
  tab.click("Setup")
  enter(tab, "Our team's number", "10")
  expect questions(tab) == ["Lose 1 observation and 1 report?"]
  tab.click("Cancel")
  expect saved(tab) == reopened

  tab.click("Board")
  choose_plan(tab, "Plan the rest of the day afresh")
  tab.click("Plan it anyway")
  expect questions(tab).is_empty() and report_count(tab) == 6
}

test "she's asked again if another tab writes a report that would go too" {
  tab = open_with(rated_day())
  pick(tab, 3, "40", "Ana")
  expect questions(tab) == ["Lose 1 report?"]
  var since = rated_day()
  expect since.roster.change_report((3, "40", cal), :set_note("Tall"))
  tab.store(:unsent, "tournament", json.encode(since))
  tab.click("Assign it anyway")
  expect questions(tab) == ["Lose 2 reports?"] and saved(tab) == since
}

test "a scout whom another tab has just called away isn't assigned" {
  tab = open_with(rated_day())
  open_menu(tab, 5, "30")
  var since = rated_day()
  since.roster.change_crew(crew => Since.one_called_away.apply(edit crew))
  tab.store(:unsent, "tournament", json.encode(since), is_heard: false)
  tab.click("Ben")
  expect toasts(tab) == ["That scout can't watch 30 in match 5 any more."] and saved(tab) == since
}

test "ending a match that another tab has just gone past drops no report" {
  var (behind, ahead) = (rated_day(), rated_day())
  behind.roster.reopen(2)
  ahead.roster.change_crew(crew => Since.one_left.apply(edit crew))
  tab = open_with(behind)
  tab.store(:unsent, "tournament", json.encode(ahead), is_heard: false)
  tab.click("Match 2 is over")
  expect saved(tab) == ahead
}
