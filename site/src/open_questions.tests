// A question is left open in one tab, while another tab changes the day.
import json
import test_tabs { BrowserTab, css, open_tab }
import ./days { before_lunch, lunch_matches }
import ./pages {
  add_scouts, agree, choose_plan, enter, open_backup, open_with, pick, questions, remove_scout,
  saved, toasts, totals, use_list,
}
import ./rules/crew { Crew, Scout }
import ./rules/fixtures { ana, cal }
import ./rules/roster { Roster }
import ./rules/sample
import ./rules/tournament { Tournament }

with test_tabs

// How many matches are played, and how many observations are made and booked.
fn progress(tab: BrowserTab) -> (Text, Int, Int) {
  tab.click("Board")
  played = tab.texts(css(".page-top hgroup p"))[0].split_text(" · ").list().last() else ""
  (played, totals(tab)[0], totals(tab)[1])
}

fn asked_to_reopen() -> BrowserTab {
  tab = open_with(before_lunch())
  for number in 2..=4 { tab.click("Match {number} is over") }
  remove_scout(tab, "Ana")
  tab.click("Board")
  tab.click("Reopen 4")
  expect questions(tab) == ["Lose 1 observation?"]
  tab
}

test "reopening a match that another tab has reopened already does nothing" {
  asked = asked_to_reopen()
  other = open_tab("/")
  for number in [4, 3, 2] {
    other.click("Reopen {number}")
    agree(other)
  }

  other.click("Fill the gaps")
  left = saved(other)
  agree(asked)
  expect saved(asked) == left
  for tab in [asked, other] { expect progress(tab) == ("1 of 5 matches played", 2, 6) }
}

test "agreeing still reopens the match if another tab has only added a scout" {
  asked = asked_to_reopen()
  add_scouts(open_tab("/"), "Dee")
  agree(asked)
  expect progress(asked) == ("3 of 5 matches played", 6, 1)
  roster = saved(asked).roster
  expect roster.watch_on(4, "40") is none and roster.crew.id_of("Dee") is not none
}

const tournament_replaced = "Nothing was changed, because the tournament has been replaced."

fn start_another_day(tab: BrowserTab) {
  tab.click("Setup")
  tab.click("New tournament")
  tab.click("Start a new one")
  use_list(tab, lunch_matches)
  tab.click("Board")
  tab.click("Fill the gaps")
}

fn restore(tab: BrowserTab, tournament: Tournament) {
  tab.click("Setup")
  open_backup(tab, json.encode(tournament))
  tab.click("Open the backup")
}

test "agreeing to reopen a match does nothing to the next tournament" {
  set_time_limit(2m)
  asked = asked_to_reopen()
  other = open_tab("/")
  start_another_day(other)
  agree(asked)
  expect toasts(asked).first() == tournament_replaced
  for tab in [asked, other] { expect progress(tab) == ("0 of 5 matches played", 0, 8) }
}

fn asked_to_remove_ben(leaving_first: [Str]) -> BrowserTab {
  tab = open_with(before_lunch())
  tab.click("Match 2 is over")
  for name in leaving_first { remove_scout(tab, name) }
  for button in ["Board", "Match 3 is over", "Reopen 3"] { tab.click(button) }
  remove_scout(tab, "Ben")
  expect questions(tab) == ["Lose 1 observation?"]
  tab
}

test "agreeing to remove a scout removes nobody from the next tournament" {
  set_time_limit(2m)
  (leaving_first, booked) = each<(List<Text>, List<Int>)>((["Ana"], [4, 4]), (["Ana", "Cal"], [5]))
  asked = asked_to_remove_ben(leaving_first)
  other = open_tab("/")
  start_another_day(other)
  left = saved(other)
  agree(asked)
  expect saved(asked) == left and toasts(asked).first() == tournament_replaced
  expect asked.texts(css(".load")) == booked.map(count => "0 seen · 0 missed · {count} booked")
}

test "agreeing to remove a scout leaves a backup that another tab has opened as it is" {
  set_time_limit(2m)
  asked = asked_to_remove_ben(["Ana"])
  only_dee = Tournament { roster: Roster(crew: Crew { scouts: [Scout { name: "Dee" }] }) }
  restore(open_tab("/"), only_dee)
  agree(asked)
  expect saved(asked) == only_dee and toasts(asked).first() == tournament_replaced
}

// Ana has left, and match 3 is reopened. In that match, Ben saw 10 and she missed 30.
fn much_to_lose() -> Tournament {
  var tournament = before_lunch()
  edit roster = tournament.roster
  roster.play_through(3)
  roster.set_missed(3, "30", true)
  roster.change_crew(crew => crew.scouts[ana].has_left = true)
  roster.reopen(3)
  tournament
}

// Each kind of question that the page can ask.
type Question =
  | reopen
  | remove_scout
  | team_number
  | use_list
  | clear
  | plan_afresh
  | withdraw_miss
  | assign
  | take_off
  | new_tournament
  | sample
  | backup

fn Question.ask(self, tab: BrowserTab) {
  if self is :team_number | :new_tournament | :sample | :backup { tab.click("Setup") }
  match self {
    :reopen => tab.click("Reopen 2")
    :remove_scout => remove_scout(tab, "Ben")
    :team_number => enter(tab, "Our team's number", "10")
    :use_list => use_list(tab, lunch_matches.replace("Q1 10", "Q1 50"))
    :clear => choose_plan(tab, "Clear all bookings")
    :plan_afresh => choose_plan(tab, "Plan the rest of the day afresh")
    :withdraw_miss => tab.click("Missed 30")
    :assign => pick(tab, 1, "10", "Cal")
    :take_off => pick(tab, 1, "10", "Take the scout off")
    :new_tournament => tab.click("New tournament")
    :sample => tab.click("Load the sample")
    :backup => open_backup(tab, json.encode(before_lunch()))
  }

  expect questions(tab).size == 1
}

const about_reports =
  " A rating or a note goes when its scout no longer has that robot in that match."

const about_the_crew = "What was seen in a reopened match can't stay if its scout has left or has a duty then, or the robot is ours. To keep it, end the match first."

const about_clearing =
  "What was seen in a reopened match would go with the bookings. To keep it, end the match first."

const about_replacing =
  "Its match list and observations will go. Save a backup first if you want to keep them."

// The explanation, and the button that agrees.
table wording(question: Question) -> (Text, Text) {
  :reopen                       => ("They can't be bookings again, as their scouts have left or have duties then, or the robot is ours. A played match can be corrected without reopening it.", "Reopen anyway")
  :remove_scout or :team_number => (about_the_crew, "Change it anyway")
  :use_list                     => ("Your scouts have seen robots in matches that this list doesn't have them in." + about_reports, "Use it anyway")
  :clear                        => (about_clearing, "Clear them anyway")
  :plan_afresh                  => (about_clearing, "Plan it anyway")
  :withdraw_miss                => ("This match is reopened, and that scout has left or has a duty then, so the robot would have no scout. To keep what they saw, end the match first.", "Withdraw it anyway")
  :assign                       => ("This scout would take over 10, and leave any other robot in match 1." + about_reports, "Assign it anyway")
  :take_off                     => ("10 would have no scout in match 1." + about_reports, "Take them off anyway")
  :new_tournament               => (about_replacing, "Start a new one")
  :sample                       => (about_replacing, "Load the sample")
  :backup                       => (about_replacing, "Open the backup")
}

test "each question explains itself, and only what she didn't set out to drop gets a notice" {
  set_time_limit(3m)
  question = each(Question.all)
  tab = open_with(much_to_lose())
  question.ask(tab)
  (detail, accept) = wording(question)
  expect tab.texts(css("dialog :is(p, button.danger)")) == [detail, accept]
  agree(tab)
  expect toasts(tab).any(it => it.ends_with(" dropped."))
    == (question is :reopen | :remove_scout | :team_number | :use_list | :withdraw_miss)
}

// A backup of the very same day is the hardest to tell from the one that the question was about.
test "no question's answer changes a tournament that has replaced its own" {
  set_time_limit(3m)
  asked = open_with(much_to_lose())
  each(Question.all).ask(asked)
  restore(open_tab("/?screen=setup"), much_to_lose())
  agree(asked)
  expect saved(asked) == much_to_lose() and toasts(asked) == [tournament_replaced]
  expect questions(asked).is_empty()
}

type Replacement = new_tournament | sample | backup | undo | redo | undone_again

test "however another tab replaces the tournament, the answer changes nothing" {
  set_time_limit(3m)
  way = each(Replacement.all)
  other = open_with(much_to_lose(), "/?screen=setup")
  if way is :undo | :redo {
    restore(other, Tournament { ..much_to_lose(), name: "Restored" })
  }

  if way == :redo { other.click("Undo") }

  asked = open_tab("/")
  Question.remove_scout.ask(asked)
  match way {
    :new_tournament | :undone_again => Question.new_tournament.ask(other)
    :sample => Question.sample.ask(other)
    :backup => Question.backup.ask(other)
    :undo => other.click("Undo")
    :redo => other.click("Redo")
  }

  if way is not :undo | :redo { agree(other) }
  if way == :undone_again { other.click("Undo") }
  left = saved(other)
  agree(asked)
  expect saved(asked) == left and toasts(asked) == [tournament_replaced]
}

// A tab that shares nothing with the others.
fn open_elsewhere(tournament: Tournament) -> BrowserTab {
  tab = open_tab("/?screen=scouts", browser: "phone")
  tab.store(:unsent, "tournament", json.encode(tournament))
  tab.visit("/")
  tab
}

test "an answer sees a replacement that its tab hasn't heard of" {
  set_time_limit(2m)
  asked = open_with(much_to_lose())
  Question.remove_scout.ask(asked)
  elsewhere = open_elsewhere(much_to_lose())
  restore(elsewhere, much_to_lose())
  text = elsewhere.stored(:unsent, "tournament") else panic("it has been saved")
  asked.store(:unsent, "tournament", text, is_heard: false)
  agree(asked)
  expect saved(asked) == much_to_lose() and toasts(asked) == [tournament_replaced]
}

test "a click that needs no question sees such a replacement too" {
  set_time_limit(2m)
  (open, button) =
    each<(Tournament, Text)>((before_lunch(), "Reopen 1"), (sample.tournament(), "Start your own"))
  behind = open_with(open)
  elsewhere = open_elsewhere(much_to_lose())
  restore(elsewhere, much_to_lose())
  text = elsewhere.stored(:unsent, "tournament") else panic("it has been saved")
  behind.store(:unsent, "tournament", text, is_heard: false)
  behind.click(button)
  expect saved(behind) == much_to_lose() and toasts(behind) == [tournament_replaced]
}

test "agreeing to replace the sample can't replace the day that another tab has begun" {
  set_time_limit(2m)
  asked = open_tab("/?screen=scouts")
  add_scouts(asked, "Dee")
  asked.click("Start your own")
  other = open_tab("/?screen=setup")
  open_backup(other, json.encode(before_lunch()))
  for tab in [other, asked] { agree(tab) }
  expect saved(asked) == before_lunch()
}

test "after ordinary changes and their Undo, an answer does what it would if it were asked anew" {
  set_time_limit(4m)
  question = each<Question>(:reopen, :remove_scout, :assign, :take_off, :new_tournament)
  other = open_with(much_to_lose())
  add_scouts(other, "Dee")
  Question.new_tournament.ask(other)
  agree(other)
  other.click("Undo")

  // This Undo only takes Dee away. The replacement came before the question.
  asked = open_tab("/")
  question.ask(asked)
  other.click("Undo")
  add_scouts(other, "Eve")
  enter(other, "Name of Ben", "Benjamin")
  enter(other, "Name of Cal", "Ben")

  anew = open_elsewhere(saved(other))
  if question == :remove_scout {
    remove_scout(anew, "Benjamin")
  } else if question == :assign {
    pick(anew, 1, "10", "Ben")
  } else {
    question.ask(anew)
  }

  before = saved(asked)
  for tab in [anew, asked] { agree(tab) }
  expect saved(asked) == saved(anew) and saved(asked) != before
}

const scout_replaced = "Nothing was changed, because that scout is no longer there."

test "an answer about a scout whom Undo has taken away does nothing to one who has their place" {
  set_time_limit(2m)
  other = open_with(much_to_lose())
  add_scouts(other, "Dee")
  other.click("Board")
  pick(other, 3, "20", "Dee")
  for button in ["Match 3 is over", "Reopen 3"] { other.click(button) }

  asked = open_tab("/")
  if each(true, false) { remove_scout(asked, "Dee") } else { pick(asked, 1, "10", "Dee") }

  for _ in 0..4 { other.click("Undo") }
  if each(true, false) { add_scouts(other, "Eve") }
  left = saved(other)
  agree(asked)
  expect saved(asked) == left and toasts(asked) == [scout_replaced]
}

test "an answer about a robot's scout does nothing to another who has taken the robot over" {
  (question, number, robot) =
    each<(Question, Int, Text)>((:take_off, 1, "10"), (:withdraw_miss, 3, "30"))
  asked = open_with(much_to_lose())
  question.ask(asked)
  var since = much_to_lose()
  since.roster.assign(number, robot, cal)
  since.roster.set_missed(number, robot, question == :withdraw_miss)
  asked.store(:unsent, "tournament", json.encode(since))
  agree(asked)
  expect saved(asked) == since and toasts(asked) == [scout_replaced]
}
