// Where the lead is. The screen is in the query, so that the page works on any host of plain files.
import router
import ./rules/schedule { Robot }

pub table Screen | label: Str {
  board          | "Board"
  robots         | "Robots"
  picks          | "Picks"
  scouts         | "Scouts"
  cards          | "Cards"
  setup          | "Setup"
}

pub live screen = Screen.from_name(router.query("screen") else "") else :board

// The robot whose sheet is open.
pub var robot: Robot? = none

// Whether the list of observations to rate is open.
pub var is_rating = false

task close_sheets_on_leaving {
  restart on @screen
  @robot = none
  @is_rating = false
}

pub fn go_to(screen: Screen) { router.push("?screen={screen.name}") }

pub fn open_robot(robot: Str) { @robot = Text(robot) }

pub fn close_robot() { @robot = none }

pub fn open_ratings() { @is_rating = true }

pub fn close_ratings() { @is_rating = false }
