// The matches, one to a row, with each robot's scout.
import widgets/menus
import ../actions
import ../parts/scout_menu { ScoutMenu, Watcher }
import ../rules/candidates { on_duty }
import ../rules/coverage { look_at }
import ../rules/schedule { Alliance, Match }
import ../state

pub view MatchRows(matches: [Match], label: Str) {
  <ol class="matches" aria-label={label}>
    for game in matches { <MatchRow game={game}/> }
  </ol>
}

view MatchRow(game: Match) {
  <li class="match" id="match-{game.number}" class.ours={game.has(state.roster.crew.robot)}>
    <MatchMenu game={game}/>
    for alliance in Alliance.all {
      <div class="alliance {alliance.name}" role="group" aria-label="{alliance.name} alliance">
        for robot in game.robots_of(alliance) { <Station number={game.number} robot={robot}/> }
      </div>
    }
    if not state.roster.is_played(game.number) { <Duties number={game.number}/> }
  </li>
}

view MatchMenu(game: Match) {
  <menus.Menu class="match-number plain" aria-label="Q{game.number}">
    view label() {
      <b>"Q{game.number}"</b>
      <small>{game.time}</small>
    }
    if state.roster.is_played(game.number) {
      <menus.MenuItem on.click={actions.reopen(game.number)}>"Reopen from here"</menus.MenuItem>
    } else {
      <menus.MenuItem on.click={actions.play_through(game.number)}>
        "Mark as played up to here"
      </menus.MenuItem>
    }
  </menus.Menu>
}

view Station(number: Int, robot: Str) {
  live look = look_at(state.roster, number, robot)
  live is_urgent = not state.roster.is_played(number)
    and (state.coverage_by_robot.get(robot)?.is_urgent(@look) else false)

  if robot == state.roster.crew.robot {
    <div class="station own">
      <b>{robot}</b>
      <span class="watcher">"Our robot"</span>
    </div>
  } else {
    <ScoutMenu
      number={number}
      robot={robot}
      class="station plain"
      class.urgent={@is_urgent}
      data-robot={robot}
      data-look={@look.name}
    >
      <b>{robot}</b>
      <Watcher number={number} robot={robot} look={@look}/>
    </ScoutMenu>
  }
}

pub view Duties(number: Int) {
  <ul class="duties">
    for (duty, names) in on_duty(state.roster, number) key duty.name {
      <li><b>"{duty.label}: "</b>{names.join(", ")}</li>
    }
  </ul>
}
