// Gives a scout's bookings to a teammate, as when they go to lunch.
import icons { Icon }
import widgets/menus
import widgets/toasts
import ../actions
import ../parts/span_form { SpanForm }
import ../rules/crew { ScoutId }
import ../rules/handover { Handover }
import ../state

pub view HandOver(id: ScoutId, name: Str) {
  live others = state.roster.crew.present().filter(other => other != id)
  live upcoming = state.roster.upcoming()

  if not @others.is_empty() and @upcoming.first() is some(next) and @upcoming.last() is some(last) {
    <menus.Popover
      popup_label="Hand over {name}'s bookings"
      aria-label="Hand over {name}'s bookings"
      class="ghost small"
    >
      view label() {
        <Icon name={icons.arrow_right_left}/>
        "Hand over…"
      }
      <HandOverForm from={id} others={@others} next={next.number} until={last.number}/>
    </menus.Popover>
  }
}

view HandOverForm(from: ScoutId, others: [ScoutId], next: Int, until: Int) {
  var to = others[0]

  // They may have left since, as in another tab, and the page doesn't pick a stand-in for them.
  live is_here = others.has(@to)

  <SpanForm
    next={next}
    until={until}
    accept="Hand over"
    is_ready={@is_here}
    on.confirm={hand_over(Handover { from, to: @to, first: value.0, last: value.1 })}
  >
    <label>
      "Who takes over?"
      <select value={edit @to}>
        if not @is_here { <option value="{@to}" disabled>"Choose a scout"</option> }
        for other in others {
          <option value="{other}">{state.roster.name_of(other)}</option>
        }
      </select>
    </label>
  </SpanForm>
}

fn hand_over(wanted: Handover) {
  (from, to) = (state.roster.name_of(wanted.from), state.roster.name_of(wanted.to))
  outcome = actions.change(it => it.roster.hand_over(wanted))
  if outcome.stayed.is_empty() {
    toasts.show(outcome.text(from, to))
  } else {
    // There's more to read, and those bookings still need someone.
    toasts.show(outcome.text(from, to), kind: :warning, duration: 20s)
  }
}
