// A question is left open in one tab, while another tab changes the day.
import json
import test_tabs { BrowserTab, css, open_tab }
import ./pages {
  before_lunch, lunch_matches, open_backup, open_with, questions, saved, toasts, totals,
}
import ./rules/crew { Crew, Scout }
import ./rules/roster { Roster }
import ./rules/tournament { Tournament }

with test_tabs

fn agree(tab: BrowserTab) { tab.click(css("dialog button", showing: "anyway")) }

fn remove(tab: BrowserTab, name: Str) {
  tab.click("Scouts")
  tab.click("Remove {name}")
  tab.click("Board")
}

// How many matches are played, and how many observations are made and booked.
fn progress(tab: BrowserTab) -> (Text, Int, Int) {
  tab.click("Board")
  played = tab.texts(css(".page-top hgroup p"))[0].split_text(" · ").list().last() else ""
  (played, totals(tab)[0], totals(tab)[1])
}

fn asked_to_reopen() -> BrowserTab {
  tab = open_with(before_lunch())
  for number in 2..=4 { tab.click("Match {number} is over") }
  remove(tab, "Ana")
  tab.click("Reopen 4")
  expect questions(tab) == ["Lose 1 observation?"]
  tab
}

test "reopening a match that another tab has reopened already does nothing" {
  asked = asked_to_reopen()
  other = open_tab("/")
  for number in [4, 3, 2] {
    other.click("Reopen {number}")
    agree(other)
  }

  other.click("Fill the gaps")
  left = saved(other)
  agree(asked)
  expect saved(asked) == left
  for tab in [asked, other] { expect progress(tab) == ("1 of 5 matches played", 2, 6) }
}

test "agreeing still reopens the match if another tab has only added a scout" {
  asked = asked_to_reopen()
  other = open_tab("/?screen=scouts")
  other.type("Who's scouting?", "Dee")
  other.click("Add")
  agree(asked)
  expect progress(asked) == ("3 of 5 matches played", 6, 1)
  roster = saved(asked).roster
  expect roster.watch_on(4, "40") is none and roster.crew.id_of("Dee") is not none
}

const tournament_replaced = "Nothing was changed, because the tournament has been replaced."

fn start_another_day(tab: BrowserTab) {
  tab.click("Setup")
  tab.click("New tournament")
  tab.click("Start a new one")
  tab.type("Match list", lunch_matches)
  tab.click("Use this list")
  tab.click("Board")
  tab.click("Fill the gaps")
}

fn restore(tab: BrowserTab, tournament: Tournament) {
  tab.click("Setup")
  open_backup(tab, json.encode(tournament))
  tab.click("Open the backup")
}

test "agreeing to reopen a match does nothing to the next tournament" {
  asked = asked_to_reopen()
  other = open_tab("/")
  start_another_day(other)
  agree(asked)
  expect toasts(asked).first() == tournament_replaced
  for tab in [asked, other] { expect progress(tab) == ("0 of 5 matches played", 0, 8) }
}

fn asked_to_remove_ben(leaving_first: [Str]) -> BrowserTab {
  tab = open_with(before_lunch())
  tab.click("Match 2 is over")
  for name in leaving_first { remove(tab, name) }
  for button in ["Match 3 is over", "Reopen 3", "Scouts", "Remove Ben"] { tab.click(button) }
  expect questions(tab) == ["Lose 1 observation?"]
  tab
}

test "agreeing to remove a scout removes nobody from the next tournament" {
  (leaving_first, booked) = each<(List<Text>, List<Int>)>((["Ana"], [4, 4]), (["Ana", "Cal"], [5]))
  asked = asked_to_remove_ben(leaving_first)
  other = open_tab("/")
  start_another_day(other)
  left = saved(other)
  agree(asked)
  expect saved(asked) == left and toasts(asked).first() == tournament_replaced
  expect asked.texts(css(".load")) == booked.map(count => "0 seen · 0 missed · {count} booked")
}

test "agreeing to remove a scout leaves a backup that another tab has opened as it is" {
  asked = asked_to_remove_ben(["Ana"])
  only_dee = Tournament { roster: Roster(crew: Crew { scouts: [Scout { name: "Dee" }] }) }
  restore(open_tab("/"), only_dee)
  agree(asked)
  expect saved(asked) == only_dee and toasts(asked).first() == tournament_replaced
}
