import json
import test_tabs { BrowserTab, css }
import ../days { before_lunch, six_matches, small_tournament }
import ../pages { open_backup, open_with, saved }
import ../rules/sample
import ../rules/tournament { Tournament }
import ../rules/roster { Roster }

with test_tabs

test "a half-corrected list outlasts a reload" {
  tab = open_with(small_tournament(), "/?screen=setup")
  tab.type("Match list", "1 2 3")
  tab.reload()
  expect tab.value("Match list") == "1 2 3"
}

type Interruption = reload | other_screen | undo | other_tab | other_tab_and_reload

fn Interruption.happen(self, tab: BrowserTab) {
  match self {
    :reload => tab.reload()
    :other_screen => {
      tab.click("Scouts")
      tab.back()
    }
    :undo => tab.click("Undo")
    :other_tab | :other_tab_and_reload => {
      tab.store(:unsent, "tournament", json.encode(Tournament { roster: Roster() }))
      if self == :other_tab_and_reload { tab.reload() }
    }
  }
}

test "whatever happens, the editor keeps what she has typed, and otherwise has the list in use" {
  set_time_limit(2m)
  tab = open_with(small_tournament(), "/?screen=setup")
  tab.type("Match list", "1 5 6 7 8")
  tab.click("Use this list")
  has_typed = each(true, false)
  if has_typed { tab.type("Match list", "1 2") }
  each(Interruption.all).happen(tab)

  in_use = match_list.write(saved(tab).roster.schedule)
  expect tab.value("Match list") == if has_typed { "1 2" } else { in_use }
}

test "a list that she typed can't become the sample's" {
  tab = open_with(small_tournament(), "/?screen=setup")
  tab.type("Match list", "1 5 6 7 8")
  expect tab.is_enabled("Use this list")
  tab.store(:unsent, "tournament", json.encode(sample.tournament()))
  expect tab.is_disabled("Use this list")
}

test "a list that would lose two robots from a match can't be used" {
  tab = open_with(small_tournament(), "/?screen=setup")
  tab.type("Match list", "Q1 254 1678 971/118 148 33")
  expect tab.is_disabled("Use this list") and saved(tab) == small_tournament()
  expect tab.texts(css(".preview .danger"))[0].starts_with("Line 1 has “971/118” among its robots")
}

test "the first five faulty lines are named, and the rest are counted" {
  tab = open_with(before_lunch(), "/?screen=setup")
  tab.type("Match list", List.filled_by(7, at => "Q{at + 1} 10 20 30").join("\n"))
  named =
    List.filled_by(5, at => "Line {at + 1} has 3 robots after its match number, and needs 4 or 6.")
  expect tab.texts(css(".preview .alert")) == named + ["And 2 more."]
  expect tab.is_disabled("Use this list")
}

test "a saved day or a backup that has a robot 0 opens, and its list can be corrected" {
  set_time_limit(2m)
  with_zero = json.encode(small_tournament()).replace(`"60"`, `"0"`)
  tab = open_with(small_tournament(), "/?screen=setup")
  if each(true, false) {
    tab.store(:unsent, "tournament", with_zero)
    tab.reload()
  } else {
    open_backup(tab, with_zero)
    tab.click("Open the backup")
  }

  expect tab.value("Match list") == six_matches.replace(" 60", " 0")
  tab.type("Match list", six_matches)
  tab.click("Use this list")
  expect saved(tab) == small_tournament()
}
