// Follows the example in README.md, step for step. If one changes, so must the other.
import test_tabs { css, open_tab }
import ./pages { add_scouts, enter, read_card, toasts, use_list }

with test_tabs

const list = """
  Q1 10 20 vs 30 40
  Q2 10 30 vs 20 40
  Q3 10 40 vs 20 30
  Q4 1 20 vs 30 40
  """

test "the README's example gives the Board and the card that it shows" {
  set_time_limit(2m)
  tab = open_tab("/")
  tab.click("Start your own")
  use_list(tab, list)
  enter(tab, "Our team's number", "1")
  enter(tab, "Observations of each rival", "2")
  add_scouts(tab, "Ana, Ben, Cal")
  tab.click("Cal drives")
  tab.click("Board")
  tab.click("Fill the gaps")
  expect toasts(tab).first() == "Booked 8 observations. Every target that's in reach is covered."

  tab.click("Match 1 is over")
  expect tab.texts(css(".plan h2, .legend li"))
    == ["3 of 8 observations", "3 made", "5 booked", "0 still to book", "0 out of reach"]
  expect tab.texts(css(".running-out .entry > b")) == ["10", "40"]
  expect tab.texts(css(".one-opinion .robot-chips b")) == ["10", "20", "30"]

  tab.click("Cards")
  tab.click("Copy Ben's card")
  expect tab.copied() == """
    Ben's scouting card
    Q2: Watch 10 (Red 1)
    Q3: Watch 40 (Red 2)
    Q4: Free
    """
  expect read_card(tab, "Cal") == ["Queueing", "Queueing", "Driving"]
}
