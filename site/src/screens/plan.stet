// The day's totals, and the buttons that run the planner.
import icons { Icon }
import widgets/menus
import widgets/toasts
import ../actions
import ../rules/outlook
import ../rules/planner
import ../state

live totals = outlook.totals(state.coverages)

pub view Plan() {
  live shares = [
    (Share.made, @totals.made),
    (Share.booked, @totals.booked),
    (Share.to_book, @totals.to_book),
    (Share.out_of_reach, @totals.out_of_reach),
  ]

  <section class="panel plan">
    <h2>"{@totals.made} of {@totals.wanted} observations"</h2>
    <div class="shares" aria-hidden="true">
      for (share, count) in @shares key share.name {
        if count > 0 { <i data-share={share.name} style.flex-grow="{count}"></i> }
      }
    </div>
    <ul class="legend">
      for (share, count) in @shares key share.name {
        <li><i data-share={share.name}></i>"{count} {share.label}"</li>
      }
    </ul>
    if not state.roster.upcoming().is_empty() and not state.roster.crew.present().is_empty() {
      <PlanButtons/>
    }
  </section>
}

table Share    | label: Str {
  made         | "made"
  booked       | "booked"
  to_book      | "still to book"
  out_of_reach | "out of reach"
}

view PlanButtons() {
  <div class="plan-buttons">
    <button class="primary" on.click={fill_gaps()}>
      <Icon name={icons.wand_sparkles}/>
      "Fill the gaps"
    </button>
    <menus.Menu class="icon" aria-label="More ways to plan">
      view label() { <Icon name={icons.ellipsis}/> }
      <menus.MenuItem on.click={plan_afresh()}>"Plan the rest of the day afresh"</menus.MenuItem>
      <menus.MenuItem on.click={clear_bookings()}>"Clear all bookings"</menus.MenuItem>
    </menus.Menu>
  </div>
}

action clear_bookings() {
  skip if running

  _ = await actions.carry_out(:clear_bookings)
}

action plan_afresh() {
  skip if running

  if (await actions.carry_out(:plan_afresh)) is some(:applied(_)) {
    announce_plan(state.coverages.sum(it => it.booked))
  }
}

fn fill_gaps() {
  added = actions.change(it => {
    before = it.roster.watches.size
    planner.fill_gaps(edit it.roster, it.targets)
    it.roster.watches.size - before
  })

  announce_plan(added)
}

fn announce_plan(added: Int) {
  done = if added == 0 {
    "Nothing was booked."
  } else {
    "Booked {added.with_noun("observation", "observations")}."
  }

  if @totals.to_book == 0 {
    toasts.show("{done} Every target that's in reach is covered.", kind: :success)
  } else {
    toasts.show(
      "{done} Another {@totals.to_book} won't fit around the duties and bookings.",
      kind: :warning,
    )
  }
}
