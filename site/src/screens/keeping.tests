import test_tabs { BrowserTab, css, open_tab }
import ../days { after_three_matches, rated_day, small_tournament }
import ../pages { add_scouts, agree, open_backup, open_with, questions, saved, toasts }

with test_tabs

test "a backup holds the whole tournament" {
  tab = open_with(after_three_matches(), "/?screen=setup")
  tab.click("Save a backup")
  expect json.try_decode<Tournament>(tab.downloads()[0].text()) == after_three_matches()
}

test "a backup takes the tournament's place once the lead agrees" {
  tab = open_with(small_tournament(), "/?screen=setup")
  open_backup(tab, json.encode(after_three_matches()))
  tab.click("Open the backup")
  tab.click("Board")
  expect tab.texts(css(".plan h2")) == ["4 of 12 observations"]
}

test "a backup of the very same day leaves nothing to undo, and no trace in the next backup" {
  tab = open_with(rated_day(), "/?screen=setup")
  open_backup(tab, json.encode(rated_day()))
  tab.click("Open the backup")
  tab.click("Save a backup")
  expect tab.is_disabled("Undo") and tab.downloads()[0].text() == json.encode(rated_day())
}

test "a file that's no backup, or has a scout on two robots, is refused" {
  doubled = json.encode(after_three_matches()).replace(`"30","scout":1`, `"30","scout":0`)
  for text in ["\{}", "hello", doubled] {
    tab = open_with(small_tournament(), "/?screen=setup")
    open_backup(tab, text)
    expect toasts(tab) == ["That file isn't a backup that this page can read."]
    expect tab.is_disabled("Undo")
  }
}

const one_match = `{"roster":{"schedule":{"matches":[{"number":1,"red":["10","20"],"blue":["30","40"]}]},"crew":{"scouts":[{"name":"Ana"},{"name":"Ben"}]}}}`

test "a backup with a robot twice in a match, or two scouts of one name, is refused" {
  tab = open_with(small_tournament(), "/?screen=setup")
  open_backup(tab, each(one_match.replace("30", "10"), one_match.replace("Ben", "ana")))
  expect toasts(tab) == ["That file isn't a backup that this page can read."]
  expect questions(tab).is_empty() and saved(tab) == small_tournament()

  open_backup(tab, one_match)
  expect questions(tab) == ["Replace this tournament?"]
}

test "a day that began from such a backup still opens, so that it can be corrected" {
  tab = open_tab("/")
  tab.store(:unsent, "tournament", one_match.replace("30", "10").replace("Ben", "ana"))
  tab.reload()
  tab.click("Fill the gaps")
  expect tab.texts(css(".legend li"))[1] == "2 booked"
  tab.click("Scouts")
  expect tab.count(css(".scout")) == 2
}

test "a backup with a bad rating, an overlong note or a report on a mere booking is refused" {
  good = json.encode(rated_day())
  booking = `"number":5,"robot":"20","scout":0,"is_missed":false,"was_seen":false,"report":{`
  rated = booking + `"rating":3,`
  (from, to) = each<(Text, Text)>(
    (`"rating":2`, `"rating":6`),
    (`"rating":2`, `"rating":0`),
    (`"rating":2`, `"rating":2.5`),
    ("Fast", "é".repeat(201)),
    (booking, rated),
    (booking + `"note":"`, booking + `"note":"Soon`),
    (booking, rated.replace(`"is_missed":false`, `"is_missed":true`)),
    (booking, rated.replace(`"was_seen":false`, `"was_seen":true`)),
  )
  tab = open_with(rated_day(), "/?screen=setup")
  open_backup(tab, good.replace(from, to))
  expect toasts(tab) == ["That file isn't a backup that this page can read."]
  expect questions(tab).is_empty() and saved(tab) == rated_day()

  open_backup(tab, good.replace("Fast", "é".repeat(200)))
  expect questions(tab) == ["Replace this tournament?"]
}

test "a new tournament keeps the scouts, drops a half-typed list, and can be undone" {
  tab = open_with(after_three_matches(), "/?screen=setup")
  tab.type("Match list", "1 2")
  tab.click("New tournament")
  tab.click("Cancel")
  expect tab.value("Match list") == "1 2"

  tab.click("New tournament")
  tab.click("Start a new one")
  expect tab.value("Match list") == "" and tab.value("Our team's number") == "99"
  tab.click("Scouts")
  expect tab.is_checked("Ben drives") and tab.count(css(".scout")) == 3
  tab.click("Undo")
  expect tab.texts(css("#scout-0 .load")) == ["2 seen · 0 missed · 2 booked"]
}

test "the lead is asked before she loses a scout whom she added to the sample" {
  tab = open_tab("/?screen=scouts")
  add_scouts(tab, "Dee")
  tab.click("Start your own")
  expect questions(tab) == ["Replace the sample?"]
  expect tab.texts(css("dialog p")) == ["The scouts that you added or renamed will go with it."]
}

test "a scout who is added in another tab while the question is open carries over" {
  tab = open_with(after_three_matches(), "/?screen=setup")
  tab.click("New tournament")
  add_scouts(open_tab("/"), "Dee")
  tab.click("Start a new one")
  expect saved(tab).roster.crew.scouts.map(it => it.name) == ["Ana", "Ben", "Cal", "Dee"]
}

test "no way of replacing the sample loses a name that she typed, until she agrees" {
  set_time_limit(2m)
  tab = open_tab("/?screen=scouts")
  if each(true, false) { add_scouts(tab, "Dee") } else { tab.type("Name of Noor", "Dee") }
  tab.click("Setup")
  match each("Start your own", "New tournament", "Load the sample", "Open a backup") {
    "Open a backup" => open_backup(tab, json.encode(small_tournament()))
    button => tab.click(button)
  }

  expect saved(tab).roster.crew.id_of("Dee") is not none
  agree(tab)
  expect saved(tab).roster.crew.id_of("Dee") is none
}

test "a sample that she has only played with is replaced without a question" {
  tab = open_tab("/")
  tab.click("Match 19 is over")
  tab.click("Start your own")
  expect not saved(tab).is_sample
}
