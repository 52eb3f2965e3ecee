// What leads someone from the sample to a tournament of their own.
import icons { Icon }
import ../navigation { Screen }
import ../state
import ./keeping

pub view SampleNotice() {
  <div class="sample-notice">
    <p>
      <b>"This is a sample day. "</b>
      <span class="wide-only">
        "Fill the gaps, mark a miss or end the match, and watch what changes."
      </span>
    </p>
    <button on.click={keeping.start_afresh()}>
      "Start your own"<Icon name={icons.arrow_right}/>
    </button>
  </div>
}

live has_list = not state.roster.schedule.matches.is_empty()

// A number that isn't in the list would leave the drivers free for their own matches.
live has_team = if @has_list {
  state.roster.schedule.robots().has(state.roster.crew.robot)
} else {
  not state.roster.crew.robot.is_empty()
}

live has_scouts = not state.roster.crew.present().is_empty()

pub live is_ready = @has_list and @has_team and @has_scouts

pub view FirstSteps() {
  <section class="panel first-steps">
    <h2>"Three things before the first match"</h2>
    <ol>
      <Step is_done={@has_list} screen={:setup} title="Paste the match list">
        "Straight from the event's site or a spreadsheet."
      </Step>
      <Step is_done={@has_team} screen={:setup} title="Give your team's number">
        "So that nobody is booked while your robot needs them."
      </Step>
      <Step is_done={@has_scouts} screen={:scouts} title="Add your scouts">
        "And tick the ones who drive or do repairs."
      </Step>
    </ol>
  </section>
}

view Step(is_done: Bool, screen: Screen, title: Str, children: view()) {
  <li class.done={is_done}>
    <Icon name={if is_done { icons.circle_check } else { icons.circle_dashed }}/>
    <a href="?screen={screen.name}">{title}</a>
    if is_done { <span class="sr-only">"Done."</span> }
    <small>children()</small>
  </li>
}
