import test_tabs { BrowserTab, css }
import ../days { after_three_matches }
import ../pages { enter, open_sheet, open_with, toasts, watchers }

with test_tabs

fn cells(tab: BrowserTab, position: Int) -> List<Text> {
  tab.texts(css("tbody tr:has(.robot-link) > :nth-child({position})"))
}

test "the table has each rival's figures, with the worst off first" {
  tab = open_with(after_three_matches())
  tab.click("Robots")
  expect cells(tab, 1) == ["60", "20", "40", "50", "30", "10"]
  expect cells(tab, 2) == [
    "Unreachable", "None to spare", "None to spare", "None to spare", "One to spare", "Target met",
  ]
  expect cells(tab, 4) == ["0", "0", "0", "1", "1", "2"]
  expect cells(tab, 5) == ["2", "2", "2", "2", "2", "2"]
  expect cells(tab, 6) == ["0", "2", "0", "0", "0", "0"]
  expect cells(tab, 7) == ["1", "2", "2", "1", "2", "2"]
  expect cells(tab, 8) == ["0", "0", "0", "1", "1", "1"]
  expect cells(tab, 9)[3..] == ["Cal", "Ben", "Ana"]
}

test "a robot's timeline has a mark for each of its matches" {
  tab = open_with(after_three_matches(), "/?screen=robots")
  tab.type("Find a robot or a scout", "40")
  expect cells(tab, 1) == ["40"]
  marks = List.filled_by(tab.count(css(".timeline i")), at => {
    tab.attribute(css(".timeline i:nth-child({at + 1})"), "aria-label") else ""
  })

  expect marks == ["Q1: Missed, Cal", "Q3: Not seen", "Q5: No scout yet", "Q6: No scout yet"]
}

test "a robot's sheet opens from the board, and books a scout" {
  tab = open_with(after_three_matches())
  tab.click(css(".running-out li:nth-child(2) .entry"))
  expect tab.texts(css(".verdict")) == ["1 match left, with 0 booked. Only Cal has seen it."]
  expect tab.texts(css("#chance-5 > small")) == ["1 scout free"]
  tab.click(css("#chance-5 button"))
  tab.click("Ana")
  expect tab.texts(css(".verdict")) == ["1 match left, with 1 booked. Only Cal has seen it."]
  tab.click("Close")
  expect watchers(tab, 5)[3] == "Ana"
}

test "a robot can have its own target, and a mistyped one changes nothing" {
  tab = open_with(after_three_matches())
  open_sheet(tab, "10")
  for (typed, standing) in [("5", "Unreachable"), ("4", "None to spare"), ("-1", "None to spare")] {
    enter(tab, "Target for this robot", typed)
    expect tab.texts(css(".robot-sheet .badge")) == [standing]
  }

  expect tab.is_visible("Use a whole number from 0 to 99. It's still 4.")
  expect toasts(tab) == ["10 can no longer reach its target."]
  tab.click("Close")
  expect cells(tab, 5).sorted() == ["2", "2", "2", "2", "2", "4"]
}

test "Back returns to the board, and Undo still works there" {
  tab = open_with(after_three_matches())
  tab.click("Match 4 is over")
  open_sheet(tab, "10")
  expect tab.count(css(".robot-sheet")) == 1
  tab.back()
  expect tab.count(css(".robot-sheet")) == 0
  tab.click("Undo")
  expect tab.texts(css(".field h2")) == ["Match 4 9:30"]
}
