// The times when a scout is called away, apart from those that the match list implies.
import icons { Icon }
import widgets/menus
import ../actions
import ../rules/crew { Absence, Duty, Scout, ScoutId }
import ../state

const reasons: List<Duty> = [:repairs, :driving, :judging, :time_off]

pub view Absences(id: ScoutId, scout: Scout) {
  <div class="row absences">
    for absence in scout.absences key describe(absence) {
      <span class="absence">
        <span>{describe(absence)}</span>
        <button
          class="ghost icon small"
          aria-label="Cancel {describe(absence)} for {scout.name}"
          on.click={actions.change_crew(:cancel_absence(id, absence))}
        >
          <Icon name={icons.x}/>
        </button>
      </span>
    }
    if state.roster.upcoming().first() is some(next) {
      <menus.Popover
        popup_label="Call {scout.name} away"
        aria-label="Call {scout.name} away"
        class="ghost small"
      >
        view label() {
          <Icon name={icons.wrench}/>
          "Call away…"
        }
        <AbsenceForm id={id} next={next.number}/>
      </menus.Popover>
    }
  </div>
}

view AbsenceForm(id: ScoutId, next: Int) {
  var duty = Duty.repairs
  var chosen_first = next
  var chosen_last = next

  // A chosen match may have been played since, or taken out of the list, as in another tab.
  live first = state.roster.nearest_upcoming(@chosen_first)?.number else next
  live last = state.roster.nearest_upcoming(max(@chosen_last, @first))?.number else next

  fn submit() {
    absence = Absence { duty: @duty, first: @first, last: @last }
    actions.change_crew(:call_away(id, absence))
    menus.close_popover()
  }

  <form class="stack absence-form" on.submit={submit()}>
    <label>
      "For"
      <select value={edit @duty}>
        for reason in reasons { <option value={reason.name}>{reason.label}</option> }
      </select>
    </label>
    <label>
      "From"
      <select value={@first} on.change={(@chosen_first, @chosen_last) = (value, max(value, @last))}>
        <MatchOptions from={next}/>
      </select>
    </label>
    <label>
      "Through"
      <select value={@last} on.change={@chosen_last = value}><MatchOptions from={@first}/></select>
    </label>
    <button class="primary">"Call away"</button>
  </form>
}

view MatchOptions(from: Int) {
  for game in state.roster.schedule.matches if game.number >= from {
    <option value="{game.number}">"Match {game.number}"</option>
  }
}

fn describe(absence: Absence) -> Text {
  span = if absence.first == absence.last {
    "Q{absence.first}"
  } else {
    "Q{absence.first} to Q{absence.last}"
  }

  "{absence.duty.label}, {span}"
}
