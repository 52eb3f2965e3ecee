// What the page tests do in a tab, and read back from it. Their tournaments are in days.tests.
import json
import test_tabs { BrowserTab, css, open_tab }
import ./rules/tournament { Tournament }

pub fn open_with(tournament: Tournament, address: Str = "/") -> BrowserTab {
  tab = open_tab(address)
  tab.store(:unsent, "tournament", json.encode(tournament))
  tab.reload()
  tab
}

pub fn open_backup(tab: BrowserTab, text: Str) {
  tab.add_file("backup.json", "application/json", text.bytes)
  tab.type(css("input[type=file]"), "backup.json")
}

pub fn saved(tab: BrowserTab) -> Tournament {
  json.try_decode<Tournament>(tab.stored(:unsent, "tournament") else "") else panic("it's readable")
}

// Agrees to the open question. That's never the button with the focus, which Enter would press.
pub fn agree(tab: BrowserTab) { tab.click(css("dialog button.danger:not([autofocus])")) }

pub fn open_menu(tab: BrowserTab, number: Int, robot: Str) {
  tab.click(css("#match-{number} button[data-robot='{robot}']"))
}

pub fn pick(tab: BrowserTab, number: Int, robot: Str, choice: Str) {
  open_menu(tab, number, robot)
  tab.click(choice)
}

pub fn enter(tab: BrowserTab, label: Str, text: Str) {
  tab.type(label, text)
  tab.press("enter")
}

pub fn choose_plan(tab: BrowserTab, choice: Str) {
  tab.click("More ways to plan")
  tab.click(choice)
}

// Each of these goes to the screen that it needs, and stays there.

pub fn use_list(tab: BrowserTab, list: Str) {
  tab.click("Setup")
  tab.type("Match list", list)
  tab.click("Use this list")
}

pub fn add_scouts(tab: BrowserTab, names: Str) {
  tab.click("Scouts")
  enter(tab, "Who's scouting?", names)
}

pub fn remove_scout(tab: BrowserTab, name: Str) {
  tab.click("Scouts")
  tab.click("Remove {name}")
}

// Without `from`, it's for the match that the form offers.
pub fn call_away(tab: BrowserTab, name: Str, from: Int? = none) {
  tab.click("Scouts")
  tab.click("Call {name} away")
  if from is some(number) { tab.type("From", "Match {number}") }
  tab.click("Call away")
}

pub fn open_sheet(tab: BrowserTab, robot: Str) {
  tab.click("Robots")
  tab.click(css(".robot-link", text: robot))
}

pub fn read_card(tab: BrowserTab, name: Str) -> List<Text> {
  tab.click("Cards")
  tab.click(name)
  tab.texts(css(".job"))
}

// The rest only read what's on the screen.

// The first and last match in an open "Call away" or "Hand over" form.
pub fn shown_span(tab: BrowserTab) -> (Text, Text) { (tab.value("From"), tab.value("Through")) }

// Who has the open sheet's robot in each of its matches.
pub fn sheet_watchers(tab: BrowserTab) -> List<Text> { tab.texts(css(".chances .watcher")) }

// Made, booked, still to book and out of reach.
pub fn totals(tab: BrowserTab) -> List<Int> {
  tab.texts(css(".legend li")).filter_map(text => text.cut(' ').0.to_int())
}

// Who has each robot in a match, red first.
pub fn watchers(tab: BrowserTab, number: Int) -> List<Text> {
  tab.texts(css("#match-{number} .watcher"))
}

pub fn toasts(tab: BrowserTab) -> List<Text> {
  tab.texts(css(".toast")).map(text => Text(text.replace("×", "").trim()))
}

pub fn questions(tab: BrowserTab) -> List<Text> { tab.texts(css("dialog h2")) }
