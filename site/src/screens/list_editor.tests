import test_tabs
import ../pages { open_with, small_tournament }

with test_tabs

test "a half-corrected list outlasts a reload" {
  tab = open_with(small_tournament(), "/?screen=setup")
  tab.type("Match list", "1 2 3")
  tab.reload()
  expect tab.value("Match list") == "1 2 3"
}
