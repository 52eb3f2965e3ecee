import test_tabs { css, open_tab }
import ./days { after_three_matches, six_matches }
import ./pages { open_menu, open_with }

with test_tabs

test "a first visit shows the sample tournament" {
  tab = open_tab("/")
  expect tab.texts(css("h1")) == ["Lakeside Regional"]
  expect tab.count(css(".match")) == 39
  expect tab.count(css(".sample-notice")) == 1
}

test "a lead goes from the sample to the end of her own day" {
  set_time_limit(120s)
  tab = open_tab("/")
  tab.click("Start your own")
  tab.type("Match list", six_matches)
  tab.click("Use this list")
  tab.type("Tournament", "Test Open")
  tab.type("Our team's number", "99")
  tab.type("Observations of each rival", "2")
  tab.click("Board")
  expect tab.texts(css(".first-steps .done a"))
    == ["Paste the match list", "Give your team's number"]

  expect not tab.is_visible("Fill the gaps")
  open_menu(tab, 2, "10")
  tab.click("Add a scout first")
  tab.type("Who's scouting?", "Ana, Ben, Cal")
  tab.click("Add")
  tab.click("Board")
  expect tab.count(css(".first-steps, .sample-notice")) == 0
  tab.click("Fill the gaps")
  for number in 1..=6 { tab.click("Match {number} is over") }
  expect tab.texts(css("h1")) == ["Test Open"]
  expect tab.texts(css(".page-top p")) == ["Team 99 · 6 rivals · 6 of 6 matches played"]
  expect tab.texts(css(".plan h2")) == ["12 of 12 observations"]
  expect tab.texts(css(".count")) == ["0", "0"]
}

test "a screen with nothing to show says what to do first" {
  tab = open_tab("/")
  tab.click("Start your own")
  for screen in ["Board", "Robots", "Picks", "Cards"] {
    tab.click(screen)
    expect tab.is_visible("Paste the match list")
  }
}

test "the lead is told if what was saved can't be read" {
  tab = open_tab("/")
  expect tab.count(css(".unreadable")) == 0
  tab.store(if each(true, false) { :local } else { :unsent }, "tournament", "\{")
  tab.reload()
  expect tab.count(css(".unreadable")) == 1
  tab.click("Start your own")
  expect tab.count(css(".unreadable")) == 0
}

test "every screen fits a phone" {
  set_time_limit(120s)
  tab = open_tab("/")
  tab.resize(360, 740)
  for screen in Screen.all {
    tab.click(screen.label)
    expect not tab.overflows_horizontally(css("html"))
  }
}

test "clicking and typing at random breaks nothing" {
  set_time_limit(5m)
  screen = each(Screen.all)
  tab = open_with(after_three_matches(), "/?screen={screen.name}")
  tab.run_random_steps(60)
  tab.reload()
  expect tab.count(css("h1")) == 1 and tab.count(css(".unreadable")) == 0
}

test "the page opens without a network once it's been loaded, and goes on saving" {
  tab = open_with(after_three_matches())
  tab.set_network(:offline)
  tab.visit("/?screen=cards")
  expect tab.texts(css(".scout-card h2")) == ["Ana", "Ben", "Cal"]
  tab.click("Board")
  tab.click("Match 4 is over")
  tab.reload()
  expect tab.texts(css(".plan h2")) == ["5 of 12 observations"]
}
