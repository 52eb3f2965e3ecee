// Where the lead is. The screen is in the query, so that the page works on any host of plain files.
import router
import ./rules/schedule { Robot }

pub table Screen | label: Str {
  board          | "Board"
  robots         | "Robots"
  picks          | "Picks"
  scouts         | "Scouts"
  cards          | "Cards"
  setup          | "Setup"
}

pub live screen = Screen.from_name(router.query("screen") else "") else :board

// The robot whose sheet is open.
pub var robot: Robot? = none

task close_robot_on_leaving {
  restart on @screen
  @robot = none
}

pub fn go_to(screen: Screen) { router.push("?screen={screen.name}") }

pub fn open_robot(robot: Str) { @robot = Text(robot) }

pub fn close_robot() { @robot = none }
