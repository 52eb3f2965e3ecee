// The times when a scout is called away, apart from those that the match list implies.
import icons { Icon }
import widgets/menus
import ../actions
import ../parts/span_form { SpanForm }
import ../rules/crew { Absence, Duty, Scout, ScoutId }
import ../state
import ./hand_over { HandOver }

const reasons: List<Duty> = [:repairs, :driving, :judging, :time_off]

pub view Absences(id: ScoutId, scout: Scout) {
  <div class="row absences">
    for absence in scout.absences key describe(absence) {
      <span class="absence">
        <span>{describe(absence)}</span>
        <button
          class="ghost icon small"
          aria-label="Cancel {describe(absence)} for {scout.name}"
          on.click={actions.change_crew(:cancel_absence(id, absence))}
        >
          <Icon name={icons.x}/>
        </button>
      </span>
    }
    if state.roster.upcoming().first() is some(next) {
      <menus.Popover
        popup_label="Call {scout.name} away"
        aria-label="Call {scout.name} away"
        class="ghost small"
      >
        view label() {
          <Icon name={icons.wrench}/>
          "Call away…"
        }
        <AbsenceForm id={id} next={next.number}/>
      </menus.Popover>
    }
    <HandOver id={id} name={scout.name}/>
  </div>
}

view AbsenceForm(id: ScoutId, next: Int) {
  var duty = Duty.repairs

  fn call_away(first: Int, last: Int) {
    actions.change_crew(:call_away(id, Absence { duty: @duty, first, last }))
  }

  <SpanForm next={next} until={next} accept="Call away" on.confirm={call_away(value.0, value.1)}>
    <label>
      "For"
      <select value={edit @duty}>
        for reason in reasons { <option value={reason.name}>{reason.label}</option> }
      </select>
    </label>
  </SpanForm>
}

fn describe(absence: Absence) -> Text {
  span = if absence.first == absence.last {
    "Q{absence.first}"
  } else {
    "Q{absence.first} to Q{absence.last}"
  }

  "{absence.duty.label}, {span}"
}
