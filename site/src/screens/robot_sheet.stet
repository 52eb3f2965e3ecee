// One rival's whole day, with its target, and the scout and the report for each of its matches.
import icons { Icon }
import widgets/dialog
import ../actions
import ../navigation
import ../parts/number_field { NumberField }
import ../parts/pips { Pips }
import ../parts/report_fields { ReportFields }
import ../parts/scout_menu { ScoutMenu, Watcher }
import ../parts/standing { StandingBadge }
import ../rules/coverage { Chance, Coverage, chances_of, max_target }
import ../rules/planner
import ../state

pub view RobotSheet(coverage: Coverage) {
  live robot = coverage.robot
  live observers = coverage.observers.map(id => state.roster.name_of(id))

  <dialog.Sheet
    side={:right}
    class="robot-sheet"
    aria-label="Robot {@robot}"
    on.close={navigation.close_robot()}
  >
    <header>
      <h2>"Robot {@robot}"</h2>
      <StandingBadge standing={coverage.standing}/>
      <button class="ghost icon" aria-label="Close" on.click={navigation.close_robot()}>
        <Icon name={icons.x}/>
      </button>
    </header>
    <Pips coverage={coverage}/>
    <p class="verdict">
      "{coverage.remaining.with_noun("match", "matches")} left, with {coverage.booked} booked. "
      match @observers {
        [] => "Nobody has seen it yet."
        [only] => "Only {only} has seen it."
        names => "Seen by {names.join(", ")}."
      }
    </p>
    <NumberField
      label="Target for this robot"
      number={coverage.target}
      most={max_target}
      hint="The usual is {state.tournament.targets.usual}. Raise it for a likely pick, or make it 0 for a no-show."
      on.change={actions.set_target(@robot, value)}
    />
    <ol class="chances">
      for chance in chances_of(state.roster, @robot) { <ChanceRow robot={@robot} chance={chance}/> }
    </ol>
  </dialog.Sheet>
}

view ChanceRow(robot: Str, chance: Chance) {
  live idle = planner.idle_scouts(state.roster, chance.number).size

  <li id="chance-{chance.number}" class.past={state.roster.is_played(chance.number)}>
    <i class="look" data-look={chance.look.name}></i>
    <b>"Q{chance.number}"</b>
    <small>
      if chance.look == :open { "{@idle.with_noun("scout", "scouts")} free" }
    </small>
    <ScoutMenu
      number={chance.number}
      robot={robot}
      aria-description="Scout for match {chance.number}"
    >
      <Watcher number={chance.number} robot={robot} look={chance.look}/>
    </ScoutMenu>
    if state.roster.watch_on(chance.number, robot) is some(watch)
        and state.roster.can_report(watch) {
      <ReportFields watch={watch}/>
      if watch.has_report() and chance.look != :made {
        <small class="uncounted">
          "This report doesn't count while "
          if watch.is_missed { "it's marked as missed." } else { "its match is reopened." }
        </small>
      }
    }
  </li>
}
