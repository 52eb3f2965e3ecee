// A form that asks for a span of the matches still to come.
import widgets/menus
import ../state

// It opens on `next`, the match on the field, through `until`. `children` is its other fields.
pub view SpanForm(
  next: Int,
  until: Int,
  accept: Str,
  is_ready: Bool = true,
  children: view(),
  on.confirm: (Int, Int),
) {
  var chosen_first = next
  var chosen_last = until

  // A chosen match may have been played since, or taken out of the list, as in another tab.
  live first = state.roster.nearest_upcoming(@chosen_first)?.number else next
  live last = state.roster.nearest_upcoming(max(@chosen_last, @first))?.number else next

  fn submit() {
    on.confirm((@first, @last))
    menus.close_popover()
  }

  <form class="stack" on.submit={submit()}>
    children()
    <label>
      "From"
      <select value={@first} on.change={(@chosen_first, @chosen_last) = (value, max(value, @last))}>
        <MatchOptions from={next}/>
      </select>
    </label>
    <label>
      "Through"
      <select value={@last} on.change={@chosen_last = value}><MatchOptions from={@first}/></select>
    </label>
    <button class="primary" disabled={not is_ready}>{accept}</button>
  </form>
}

view MatchOptions(from: Int) {
  for game in state.roster.schedule.matches if game.number >= from {
    <option value="{game.number}">"Match {game.number}"</option>
  }
}
