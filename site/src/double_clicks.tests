// A double click, or a double tap in the stands, does what one click does.
import test_tabs { BrowserTab, css, role }
import ./days { after_three_matches }
import ./pages { open_with, saved, watchers }
import ./rules/crew { Absence, Scout }
import ./rules/fixtures { ana }
import ./rules/tournament { Tournament }

with test_tabs

// Ana is called away twice, and two scouts have left, so each kind of button has a neighbor.
fn busy_day() -> Tournament {
  var tournament = after_three_matches()
  tournament.roster.change_crew(crew => {
    crew.scouts[ana].absences = [
      Absence { duty: :repairs, first: 5, last: 5 },
      Absence { duty: :repairs, first: 6, last: 6 },
    ]
    for name in ["Dee", "Eli"] { crew.scouts.push(Scout { name, has_left: true }) }
  })

  tournament
}

test "a double click marks a miss, and doesn't take it back" {
  tab = open_with(busy_day())
  tab.double_click("Missed 20")
  expect watchers(tab, 4)[2] == "Missed by Ana"
}

test "a double click cancels just one of a scout's absences" {
  tab = open_with(busy_day(), "/?screen=scouts")
  tab.double_click("Cancel Repairs, Q5 for Ana")
  expect tab.texts(css(".absence")) == ["Repairs, Q6"]
}

// The labels that belong to just one button. The screen's text has `[Label]` or `[Label: text]`.
fn controls(tab: BrowserTab) -> List<Text> {
  labels = tab.screen().split('[').list()[1..].map(rest => Text(rest.cut(']').0.cut(':').0))
  found = labels.filter(label => tab.count(role(:button, label)) == 1)
  expect found.has("Missed 20") or found.has("Remove Ana")
  found
}

test "a double click on any button of the board or the crew saves what one click does" {
  set_time_limit(2m)
  address = each("/", "/?screen=scouts")
  once = open_with(busy_day(), address)
  button = role(:button, each(controls(once)))
  once.click(button)
  expected = saved(once)
  if expected == busy_day() { return }
  once.close()

  twice = open_with(busy_day(), address)
  twice.double_click(button)
  expect saved(twice) == expected
}
