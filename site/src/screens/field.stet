// The match that's on the field now, where the lead spends most of the day.
import avatar
import icons { Icon }
import ../actions
import ../navigation
import ../parts/pips { Pips }
import ../parts/scout_menu { ScoutMenu, Watcher }
import ../rules/coverage { Coverage, look_at }
import ../rules/planner
import ../rules/schedule { Alliance, Match }
import ../state
import ./match_rows { Duties }

pub view Field() {
  live current = state.roster.upcoming().first()

  <section class="field dark" aria-label="On the field">
    <header>
      if @current is some(game) {
        <hgroup>
          <p>"On the field"</p>
          <h2>"Match {game.number} " <small>{game.time}</small></h2>
        </hgroup>
      } else {
        <hgroup>
          <p>"That's the day"</p>
          <h2>"Every match has been played"</h2>
        </hgroup>
      }
      <Controls current={@current.map(game => Int(game.number))}/>
    </header>
    if @current is some(game) { <Lineup game={game}/> } else { <Verdict/> }
  </section>
}

view Verdict() {
  live met = state.coverages.count(it => it.standing == :met)
  live compared = state.coverages.count(it => it.observers.size > 1)

  <dl class="day-verdict">
    <div><dt>"Seen often enough"</dt><dd>"{@met} of {state.coverages.size}"</dd></div>
    <div><dt>"Seen by different eyes"</dt><dd>"{@compared} of {state.coverages.size}"</dd></div>
  </dl>
}

view Controls(current: Int?) {
  <div class="row">
    if state.roster.last_played() is some(last) {
      <button class="ghost" on.click={if is_first_click(event) { actions.reopen(last.number) }}>
        <Icon name={icons.chevron_left}/>
        "Reopen {last.number}"
      </button>
    }
    if current is some(number) {
      <button class="primary" on.click={if is_first_click(event) { actions.play_through(number) }}>
        "Match {number} is over"
        <Icon name={icons.chevron_right}/>
      </button>
    }
  </div>
}

// A button here changes its meaning when it's pressed, so a double click would end a match that
// nobody has seen, or take back the miss that it had just marked.
pub fn is_first_click(click: PointerEvent) -> Bool { click.click_count <= 1 }

view Lineup(game: Match) {
  live idle = planner.idle_scouts(state.roster, game.number).map(id => state.roster.name_of(id))

  <div class="lineup" id="match-{game.number}">
    for alliance in Alliance.all {
      <div class="end-zone {alliance.name}" role="group" aria-label="{alliance.name} alliance">
        for robot in game.robots_of(alliance) {
          if state.coverage_by_robot.get(robot) is some(coverage) {
            <Tile number={game.number} coverage={coverage}/>
          } else {
            <div class="tile own">
              <b>{robot}</b>
              <span class="watcher">"Our robot"</span>
            </div>
          }
        }
      </div>
    }
    <footer>
      <Duties number={game.number}/>
      if not @idle.is_empty() { <p class="idle"><b>"Free: "</b>{@idle.join(", ")}</p> }
    </footer>
  </div>
}

view Tile(number: Int, coverage: Coverage) {
  live robot = coverage.robot
  live look = look_at(state.roster, number, @robot)
  live watch = state.roster.watch_on(number, @robot)

  <div class="tile" class.urgent={coverage.is_urgent(@look)} data-look={@look.name}>
    <button
      class="plain tile-robot"
      aria-label="Robot {@robot}"
      on.click={navigation.open_robot(@robot)}
    >
      <b>{@robot}</b>
    </button>
    <Pips coverage={coverage}/>
    <ScoutMenu
      number={number}
      robot={@robot}
      class="tile-scout"
      data-robot={@robot}
      aria-description="Scout for {@robot}"
    >
      if @watch is some(watch) { <avatar.Avatar name={state.roster.name_of(watch.scout)}/> }
      <Watcher number={number} robot={@robot} look={@look}/>
    </ScoutMenu>
    if @watch is some(watch) {
      <button
        class="miss ghost small"
        aria-label="Missed {@robot}"
        aria-pressed={watch.is_missed}
        on.click={
          if is_first_click(event) { actions.set_missed(number, @robot, not watch.is_missed) }
        }
      >
        <Icon name={icons.eye_off}/>
        if watch.is_missed { "Missed" } else { "Missed?" }
      </button>
    }
  </div>
}
