// A roster for a robotics team's scouts. The rules are in rules/, and what's saved in state.stet.
import icons { Icon }
import widgets/dialog
import widgets/shortcuts
import widgets/toasts
import widgets/tooltips
import ./navigation { Screen }
import ./screens/board { Board }
import ./screens/cards { Cards }
import ./screens/robot_sheet { RobotSheet }
import ./screens/robots { Robots }
import ./screens/scouts { Scouts }
import ./screens/setup { Setup }
import ./state

type Shortcut = undo | redo

const commands: List<shortcuts.Command<Shortcut>> = [
  shortcuts.Command { id: Shortcut.undo, label: "Undo", keys: "mod+z" },
  shortcuts.Command { id: Shortcut.redo, label: "Redo", keys: "mod+shift+z" },
]

view Page() {
  var listener = shortcuts.Listener()

  <div
    class="shell"
    on.keydown={match @listener.press(event, commands) {
      some(:undo) => state.step_back()
      some(:redo) => state.step_forward()
      none => {}
    }}
  >
    <header>
      <span class="brand"><Icon name={icons.binoculars}/>"Scouting Roster"</span>
      <nav>
        for screen in Screen.all {
          <a href="?screen={screen.name}" aria-current={if screen == navigation.screen { "page" }}>
            <Icon name={icon_of(screen)}/>
            {screen.label}
          </a>
        }
      </nav>
      <UndoButtons/>
    </header>
    <main class="page">
      <h1>{state.tournament.name}</h1>
      match navigation.screen {
        :board => <Board/>
        :robots => <Robots/>
        :scouts => <Scouts/>
        :cards => <Cards/>
        :setup => <Setup/>
      }
    </main>
    if navigation.robot is some(robot) and state.coverage_by_robot.get(robot) is some(coverage) {
      <RobotSheet coverage={coverage}/>
    }
    <dialog.ConfirmDialog/>
    <toasts.ToastList/>
    <tooltips.Tooltips/>
  </div>
}

fn icon_of(screen: Screen) -> icons.Drawing {
  match screen {
    :board => icons.layout_dashboard
    :robots => icons.bot
    :scouts => icons.users
    :cards => icons.id_card
    :setup => icons.settings_2
  }
}

view UndoButtons() {
  <div class="row undo-buttons">
    <button class="ghost" disabled={not state.can_undo} on.click={state.step_back()}>
      <Icon name={icons.undo_2}/>
      "Undo"
    </button>
    <button
      class="ghost icon"
      aria-label="Redo"
      data-tip="Redo"
      disabled={not state.can_redo}
      on.click={state.step_forward()}
    >
      <Icon name={icons.redo_2}/>
    </button>
  </div>
}
