// A roster for a robotics team's scouts. The rules are in rules/, and what's saved in state.stet.
import icons { Icon }
import site
import widgets/dialog
import widgets/shortcuts
import widgets/toasts
import widgets/tooltips
import ./actions
import ./navigation { Screen }
import ./rules/planner
import ./rules/revision
import ./rules/roster { Roster }
import ./rules/sample
import ./screens/board { Board }
import ./screens/cards { Cards }
import ./screens/keeping
import ./screens/picks { Picks }
import ./screens/robot_sheet { RobotSheet }
import ./screens/robots { Robots }
import ./screens/scouts { Scouts }
import ./screens/setup { Setup }
import ./screens/welcome
import ./state

// An arena's Wi-Fi is seldom any good, so the page opens without a network once it's been loaded.
const config = site.Config { base: "./", offline: site.Offline { files: ["icon.svg"] } }

// No screen can reopen a match, clear the bookings, or change an assignment, the crew or the list
// without the check on lost observations and reports.
claim never uses Roster.assign except [revision.apply, planner.fill_gaps]
claim never uses Roster.unassign except [revision.apply, Roster.set_missed]
claim never uses Roster.clear_bookings except [revision.apply]
claim never uses Roster.change_crew except [revision.apply]
claim never uses Roster.reopen except [revision.apply]

claim never uses Roster.set_schedule except [
  revision.apply,
  Roster.with_schedule,
  sample.tournament,
]

// A match is ended only by the controls that say so.
claim never uses Roster.play_through except [actions.play_through, sample.tournament]

// Every change says if it has put a target out of reach, unless it replaces the whole tournament.
claim never uses state.change except [actions.change]
claim never uses state.replace except [keeping.replace_with]

type Shortcut = undo | redo

const commands: List<shortcuts.Command<Shortcut>> = [
  shortcuts.Command { id: Shortcut.undo, label: "Undo", keys: "mod+z" },
  shortcuts.Command { id: Shortcut.redo, label: "Redo", keys: "mod+shift+z" },
]

view Page() {
  var listener = shortcuts.Listener()

  <div
    class="shell"
    on.keydown={match @listener.press(event, commands) {
      some(:undo) => state.step_back()
      some(:redo) => state.step_forward()
      none => {}
    }}
  >
    <TopBar/>
    <main class="page">
      <Heading/>
      <Content/>
    </main>
    if navigation.robot is some(robot) and state.coverage_by_robot.get(robot) is some(coverage) {
      <RobotSheet coverage={coverage}/>
    }
    <dialog.ConfirmDialog/>
    <toasts.ToastList/>
    <tooltips.Tooltips/>
  </div>
}

view TopBar() {
  <header>
    <span class="brand"><Icon name={icons.binoculars}/>"Scouting Roster"</span>
    <nav>
      for screen in Screen.all {
        <a href="?screen={screen.name}" aria-current={if screen == navigation.screen { "page" }}>
          <Icon name={icon_of(screen)}/>
          {screen.label}
        </a>
      }
    </nav>
    <UndoButtons/>
  </header>
}

view Heading() {
  live roster = state.roster
  live matches = @roster.schedule.matches.size

  <div class="page-top">
    <hgroup>
      <h1>
        if state.tournament.name.is_empty() { "Your tournament" } else { {state.tournament.name} }
      </h1>
      if @matches > 0 {
        <p>
          if not @roster.crew.robot.is_empty() { "Team {@roster.crew.robot} · " }
          "{state.coverages.size.with_noun("rival", "rivals")} · "
          "{@matches - @roster.upcoming().size} of {@matches.with_noun("match", "matches")} played"
        </p>
      }
    </hgroup>
    if state.tournament.is_sample { <welcome.SampleNotice/> }
  </div>
  if state.is_unreadable {
    <p class="alert danger unreadable" role="alert">
      "What this browser had saved couldn't be read. If you have a backup, open it in Setup."
    </p>
  }
}

view Content() {
  live has_list = not state.roster.schedule.matches.is_empty()

  if not welcome.is_ready { <welcome.FirstSteps/> }
  match navigation.screen {
    :board => if @has_list { <Board/> }
    :robots => if @has_list { <Robots/> }
    :picks => if @has_list { <Picks/> }
    :scouts => <Scouts/>
    :cards => if @has_list { <Cards/> }
    :setup => <Setup/>
  }
}

fn icon_of(screen: Screen) -> icons.Drawing {
  match screen {
    :board => icons.layout_dashboard
    :robots => icons.bot
    :picks => icons.list_ordered
    :scouts => icons.users
    :cards => icons.id_card
    :setup => icons.settings_2
  }
}

view UndoButtons() {
  <div class="row undo-buttons">
    <button class="ghost" disabled={not state.can_undo} on.click={state.step_back()}>
      <Icon name={icons.undo_2}/>
      "Undo"
    </button>
    <button
      class="ghost icon"
      aria-label="Redo"
      data-tip="Redo"
      disabled={not state.can_redo}
      on.click={state.step_forward()}
    >
      <Icon name={icons.redo_2}/>
    </button>
  </div>
}
