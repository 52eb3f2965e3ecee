// What the page tests do in a tab, and read back from it. Their tournaments are in days.tests.
import json
import test_tabs { BrowserTab, css, open_tab }
import ./rules/tournament { Tournament }

pub fn open_with(tournament: Tournament, address: Str = "/") -> BrowserTab {
  tab = open_tab(address)
  tab.store(:unsent, "tournament", json.encode(tournament))
  tab.reload()
  tab
}

pub fn open_backup(tab: BrowserTab, text: Str) {
  tab.add_file("backup.json", "application/json", text.bytes)
  tab.type(css("input[type=file]"), "backup.json")
}

pub fn saved(tab: BrowserTab) -> Tournament {
  json.try_decode<Tournament>(tab.stored(:unsent, "tournament") else "") else panic("it's readable")
}

pub fn questions(tab: BrowserTab) -> List<Text> { tab.texts(css("dialog h2")) }

pub fn open_menu(tab: BrowserTab, number: Int, robot: Str) {
  tab.click(css("#match-{number} button[data-robot='{robot}']"))
}

pub fn pick(tab: BrowserTab, number: Int, robot: Str, choice: Str) {
  open_menu(tab, number, robot)
  tab.click(choice)
}

pub fn enter(tab: BrowserTab, label: Str, text: Str) {
  tab.type(label, text)
  tab.press("enter")
}

pub fn choose_plan(tab: BrowserTab, choice: Str) {
  tab.click("More ways to plan")
  tab.click(choice)
}

// Made, booked, still to book and out of reach.
pub fn totals(tab: BrowserTab) -> List<Int> {
  tab.texts(css(".legend li")).filter_map(text => text.cut(' ').0.to_int())
}

// Who has each robot in a match, red first.
pub fn watchers(tab: BrowserTab, number: Int) -> List<Text> {
  tab.texts(css("#match-{number} .watcher"))
}

pub fn toasts(tab: BrowserTab) -> List<Text> {
  tab.texts(css(".toast")).map(text => Text(text.replace("×", "").trim()))
}
