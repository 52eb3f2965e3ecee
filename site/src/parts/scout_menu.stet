// The menu that chooses who watches one robot in one match.
import icons { Icon }
import widgets/menus
import ../actions
import ../rules/candidates { candidates }
import ../rules/coverage { Look }
import ../state

// `children` is what the menu's button shows.
pub view ScoutMenu(number: Int, robot: Str, children: view(), ...button) {
  <menus.Menu popup_label="Scout for {robot} in match {number}" popup_class="scout-menu" ...>
    view label() { children() }
    <Choices number={number} robot={robot}/>
  </menus.Menu>
}

view Choices(number: Int, robot: Str) {
  live watch = state.roster.watch_on(number, robot)
  live verb = if state.roster.is_played(number) { "watched" } else { "watches" }

  <p class="menu-title">"Who {@verb} {robot} in match {number}?"</p>
  if state.roster.crew.present().is_empty() {
    <menus.MenuLink href="?screen=scouts">"Add a scout first"</menus.MenuLink>
  }
  for candidate in candidates(state.roster, number, robot) {
    <menus.RadioItem
      checked={@watch?.scout == candidate.id}
      disabled={candidate.duty is not none}
      aria-label={candidate.name}
      on.click={actions.assign(number, robot, candidate.id)}
    >
      <span>{candidate.name}</span>
      <small>{candidate.hint(robot)}</small>
    </menus.RadioItem>
  }
  if @watch is some(watch) {
    <hr/>
    <menus.MenuItem on.click={actions.set_missed(number, robot, not watch.is_missed)}>
      if watch.is_missed {
        <Icon name={icons.eye}/>
        "Not missed after all"
      } else {
        <Icon name={icons.eye_off}/>
        "Mark as missed"
      }
    </menus.MenuItem>
    <menus.MenuItem on.click={actions.unassign(number, robot)}>
      <Icon name={icons.user_minus}/>
      "Take the scout off"
    </menus.MenuItem>
  }
}

// Says who has a robot in a match, and how that went.
pub view Watcher(number: Int, robot: Str, look: Look) {
  live name =
    state.roster.watch_on(number, robot).map(watch => state.roster.name_of(watch.scout)) else ""

  <span class="watcher" data-look={look.name}>
    match look {
      :made => {
        <Icon name={icons.check}/>
        <span>{@name}</span>
      }
      :missed => {
        <Icon name={icons.x}/>
        <span class="sr-only">"Missed by "</span>
        <s>{@name}</s>
      }
      :booked => <span>{@name}</span>
      :open => <span>"No scout"</span>
      :passed => <span>"Not seen"</span>
    }
  </span>
}
