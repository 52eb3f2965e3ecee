// The lead is asked before she loses an observation that she hasn't taken off herself.
import test_tabs { BrowserTab, css, open_tab }
import ./pages { after_three_matches, open_with, questions, saved, six_matches }
import ./rules/crew { Absence, Crew }
import ./rules/roster { Watch }

with test_tabs

fn reopen_from(tab: BrowserTab, number: Int) {
  tab.click("Q{number}")
  tab.click("Reopen from here")
}

test "reopening asks before it loses what a scout saw before she left" {
  tab = open_with(after_three_matches(), "/?screen=scouts")
  tab.click("Remove Ana")
  tab.click("Board")
  reopen_from(tab, 1)
  expect questions(tab) == ["Lose 2 observations?"]
  tab.click("Cancel")
  expect tab.texts(css(".plan h2")) == ["4 of 12 observations"]
}

test "a list asks again if another tab has added to what it would lose" {
  tab = open_with(after_three_matches(), "/?screen=setup")
  tab.type("Match list", six_matches.replace("Q3 ", "Q7 ").replace("Q4 ", "Q8 "))
  tab.click("Use this list")
  expect questions(tab) == ["Lose 1 observation?"]
  open_tab("/").click("Match 4 is over")
  tab.click("Use it anyway")
  expect questions(tab) == ["Lose 2 observations?"]
}

// What may have happened to the crew since the matches were played.
type Since = nothing | one_left | one_drives | one_called_away | new_team_number

fn Since.apply(self, edit crew: Crew) {
  match self {
    :nothing => {}
    :one_left => crew.scouts[0].has_left = true
    :one_drives => crew.scouts[2].drives = true
    :one_called_away => crew.scouts[1].absences.push(Absence { duty: :judging, first: 1, last: 6 })
    :new_team_number => crew.robot = "10"
  }
}

type Move = reopen_last | reopen_all | use_list

fn Move.make(self, tab: BrowserTab) {
  match self {
    :reopen_last => tab.click("Reopen 3")
    :reopen_all => reopen_from(tab, 1)
    :use_list => {
      tab.click("Setup")
      tab.type("Match list", "1 10 2 3 4")
      tab.click("Use this list")
    }
  }
}

test "the observations that go are just those that the lead was asked about" {
  set_time_limit(2m)
  (since, move) = (each(Since.all), each(Move.all))
  var before = after_three_matches()
  before.roster.change_crew(crew => since.apply(edit crew))
  tab = open_with(before)
  move.make(tab)
  asked = questions(tab)
  if not asked.is_empty() {
    tab.click("Cancel")
    expect saved(tab) == before
    move.make(tab)
    tab.click(css("dialog button", showing: "anyway"))
  }

  after = saved(tab)
  lost = before.roster.watches.count(it => {
    is_kept = after.roster.watches.any(kept => Watch { ..kept, was_seen: false } == it)
    it.number <= 3 and not it.is_missed and not is_kept
  })

  expect after != before
  expect asked.size == Int(lost > 0)
  expect asked.all(it => it == "Lose {lost.with_noun("observation", "observations")}?")
}
