import test_tabs { css }
import ../days { after_three_matches, small_tournament }
import ../pages { open_menu, open_with, pick, watchers }

with test_tabs

test "a match shows its robots by alliance, and who is on duty" {
  tab = open_with(small_tournament())
  expect tab.texts(css("#match-4 .red b")) == ["99", "30"]
  expect tab.texts(css("#match-4 .blue b")) == ["20", "60"]
  expect watchers(tab, 4) == ["Our robot", "No scout", "No scout", "No scout"]
  expect tab.texts(css("#match-4 .duties li")) == ["Driving: Ben"]
  expect tab.texts(css("#match-5 .duties li")) == ["Queueing: Ben", "Repairs: Cal"]
}

test "a scout who is picked for a second robot leaves the first, and that's saved" {
  tab = open_with(small_tournament())
  pick(tab, 2, "10", "Ana")
  pick(tab, 2, "30", "Ben")
  pick(tab, 2, "60", "Ana")
  tab.reload()
  expect watchers(tab, 2) == ["No scout", "Ben", "No scout", "Ana"]
  pick(tab, 2, "30", "Take the scout off")
  expect watchers(tab, 2) == ["No scout", "No scout", "No scout", "Ana"]
}

test "the menu puts the best scout first, and won't offer one who is on duty" {
  tab = open_with(small_tournament())
  pick(tab, 2, "10", "Ana")
  open_menu(tab, 3, "10")
  expect tab.texts(css(".scout-menu span")) == ["Cal", "Ana", "Ben"]
  expect tab.texts(css(".scout-menu small")) == ["Fresh eyes", "Has 1 other look", "Queueing"]
  expect tab.is_disabled("Ben")
  tab.click("Cal")
  open_menu(tab, 3, "20")
  expect tab.texts(css(".scout-menu small")) == ["Fresh eyes", "Leaves 10", "Queueing"]
}

test "a scout who missed a robot still has fresh eyes for it" {
  tab = open_with(after_three_matches())
  open_menu(tab, 6, "40")
  expect tab.texts(css(".scout-menu span")) == ["Cal", "Ana", "Ben"]
  expect tab.texts(css(".scout-menu small")) == ["Fresh eyes", "Leaves 20", "Driving"]
}
