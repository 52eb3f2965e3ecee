import json
import test_tabs { BrowserTab, css, open_tab }
import ../days { after_three_matches, round_robin, six_matches }
import ../pages { open_with, pick, saved, shown_span, watchers }
import ../rules/fixtures { cal }
import ../rules/match_list
import ../rules/roster { Roster }

with test_tabs

test "an open form moves up to the match on the field when another tab ends its own" {
  tab = open_with(round_robin())
  pick(tab, 2, "30", "Ana")
  tab.click("Scouts")
  tab.click("Call Ana away")
  open_tab("/").click("Match 1 is over")
  expect shown_span(tab) == ("2", "2")
  tab.click("Call away")
  expect tab.texts(css(".absence")) == ["Repairs, Q2"]
  tab.click("Board")
  expect watchers(tab, 2)[1] == "No scout"
}

// What another tab may do while matches 4 to 6 are still to come.
type Meanwhile = nothing | end_one | end_two | reopen | drop_the_middle | drop_the_last

fn Meanwhile.happen(self, edit roster: Roster) {
  match self {
    :nothing => {}
    :end_one => roster.play_through(4)
    :end_two => roster.play_through(5)
    :reopen => roster.reopen(3)
    :drop_the_middle =>
      roster.set_schedule(match_list.read(six_matches.replace("Q5", "Q7")).schedule)
    :drop_the_last => roster.set_schedule(match_list.read(six_matches.cut_text("Q6").0).schedule)
  }
}

test "whatever happens meanwhile, the form shows matches to come, and saves what it shows" {
  set_time_limit(3m)
  (first, last) = each((4, 4), (4, 5), (5, 6), (6, 6))
  var tournament = after_three_matches()
  tab = open_with(tournament, "/?screen=scouts")
  tab.click("Call Cal away")
  tab.type("From", "Match {first}")
  tab.type("Through", "Match {last}")
  each(Meanwhile.all).happen(edit tournament.roster)
  tab.store(:unsent, "tournament", json.encode(tournament))

  // A choice that's gone becomes the next match to come, or the last if there's none after it.
  to_come = tournament.roster.upcoming().map(game => Int(game.number))
  [from, through] = [first, last].map(
    chosen => to_come.first_where(it => it >= chosen) else to_come[to_come.size - 1]
  ) else panic("there are two")
  expect shown_span(tab) == ("{from}", "{through}")
  tab.click("Call away")
  expect saved(tab).roster.crew.scouts[cal].absences.map(it => (it.first, it.last))
    == [(from, through)]
}
