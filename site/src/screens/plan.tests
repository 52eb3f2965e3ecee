import test_tabs { css }
import ../pages { after_three_matches, open_with, pick, small_tournament, toasts, watchers }

with test_tabs

test "the totals account for every observation that's wanted, and for no extra one" {
  tab = open_with(after_three_matches())
  pick(tab, 3, "10", "Ben")
  pick(tab, 5, "10", "Ana")
  expect tab.texts(css(".plan h2")) == ["4 of 12 observations"]
  expect tab.texts(css(".legend li")) == ["4 made", "2 booked", "5 still to book", "1 out of reach"]
  for (share, count) in [("made", 4), ("booked", 2), ("unplanned", 5), ("out_of_reach", 1)] {
    style = tab.attribute(css(".shares [data-share={share}]"), "style") else ""
    expect style.contains("flex-grow: {count};")
  }
}

test "filling the gaps keeps the lead's own choices, and can be done twice" {
  tab = open_with(small_tournament())
  pick(tab, 1, "40", "Cal")
  tab.click("Fill the gaps")
  expect watchers(tab, 1)[3] == "Cal"
  expect tab.texts(css(".legend li"))
    == ["0 made", "12 booked", "0 still to book", "0 out of reach"]
  tab.click("Fill the gaps")
  expect toasts(tab).has("Nothing was booked. Every target that's in reach is covered.")
}

test "the lead is told when there are too few scouts" {
  tab = open_with(after_three_matches())
  tab.click("Fill the gaps")

  // Cal is free in matches 4 and 6, and Ana in match 5.
  expect toasts(tab)
    == ["Booked 3 observations. Another 2 won't fit around the duties and bookings."]
}

test "clearing the bookings or planning afresh leaves what's been seen" {
  tab = open_with(after_three_matches())
  tab.click("More ways to plan")
  tab.click("Plan the rest of the day afresh")
  expect toasts(tab)
    == ["Booked 5 observations. Another 2 won't fit around the duties and bookings."]
  tab.click("More ways to plan")
  tab.click("Clear all bookings")
  expect tab.texts(css(".legend li")) == ["4 made", "0 booked", "7 still to book", "1 out of reach"]
}
