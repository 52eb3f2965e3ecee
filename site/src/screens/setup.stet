// The event, its match list and the targets.
import unicode
import widgets/toasts
import ../actions
import ../parts/number_field { NumberField }
import ../rules/coverage { Target, max_target }
import ../rules/crew { max_margin }
import ../rules/pasted_line
import ../state
import ./keeping { Keeping }
import ./list_editor { ListEditor }

pub view Setup() {
  <div class="setup">
    <ListEditor/>
    <div class="stack">
      <Event/>
      <Aims/>
      <Keeping/>
    </div>
  </div>
}

view Event() {
  // A new key puts the saved number back in the field.
  var refusals = 0

  live ours = state.roster.crew.robot
  live our_matches = state.roster.schedule.matches.count(game => game.has(@ours))

  fn set_team(typed: Str) {
    robot = if typed.is_blank() { some(Text("")) } else { pasted_line.read_robot(typed) }
    if robot is some(robot_number) {
      actions.change_crew(:set_robot(robot_number))
    } else {
      toasts.show("A team's number is such as 254 or 1234A.", kind: :warning)
      @refusals += 1
    }
  }

  <section class="panel">
    <h2>"The event"</h2>
    <label>
      "Tournament"
      <input
        value={state.tournament.name}
        disabled={state.tournament.is_sample}
        on.change={rename(value)}
      />
    </label>
    <label>
      "Our team's number"
      <input
        aria-label="Our team's number"
        key={@refusals}
        value={@ours}
        disabled={state.tournament.is_sample}
        on.change={set_team(value)}
      />
      if @ours.is_empty() or state.roster.schedule.matches.is_empty() {
        <small>"Its matches decide when your drivers and pit crew are busy."</small>
      } else if @our_matches == 0 {
        <small class="danger">"{@ours} isn't in the match list."</small>
      } else {
        <small>"We play in {@our_matches.with_noun("match", "matches")}."</small>
      }
    </label>
  </section>
}

fn rename(typed: Str) { actions.change(it => it.name = Text(unicode.trim(typed))) }

view Aims() {
  <section class="panel aims">
    <h2>"Target and duties"</h2>
    <NumberField
      label="Observations of each rival"
      number={state.tournament.targets.usual}
      most={max_target}
      hint="Open a robot to give it a target of its own."
      on.change={actions.set_usual_target(value)}
    />
    <NumberField
      label="Matches that drivers spend queueing"
      number={state.roster.crew.queue_margin}
      most={max_margin}
      hint="Before each of ours, as well as the match itself."
      on.change={actions.change_crew(:set_queue_margin(value))}
    />
    <NumberField
      label="Matches that the pit crew spends on repairs"
      number={state.roster.crew.repair_margin}
      most={max_margin}
      hint="After each of ours."
      on.change={actions.change_crew(:set_repair_margin(value))}
    />
  </section>
}
