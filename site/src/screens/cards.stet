// Each scout's card, to show, print or send.
import avatar
import icons { Icon }
import widgets/tabs
import widgets/toasts
import ../rules/card { Line, card_of }
import ../rules/crew { ScoutId }
import ../rules/report { max_rating }
import ../state

pub view Cards() {
  var chosen: ScoutId? = none
  var shows_played = false

  live present = state.roster.crew.present()

  // The chosen scout may have been taken off the roster since, as by Undo.
  live selected = @present.first_where(id => @chosen == id)
  live choices: List<ScoutId?> = [none] + @present.map(id => some(id))
  live matches = if @shows_played { state.roster.schedule.matches } else { state.roster.upcoming() }

  <div class="row card-tools">
    <tabs.Tabs
      id="cards"
      aria-label="Whose card"
      items={@choices}
      selected={@selected}
      on.select={@chosen = value}
    >
      view label(choice) {
        if choice is some(id) { {state.roster.name_of(id)} } else { "Everyone" }
      }
    </tabs.Tabs>
    <label class="end">
      <input type="checkbox" role="switch" checked={edit @shows_played}/>"Played matches too"
    </label>
    <button class="primary" on.click={Window.print()}><Icon name={icons.printer}/>"Print"</button>
  </div>
  <tabs.Panel id="cards" class="cards">
    for id in @present if @selected is none or @selected == id {
      <Card name={state.roster.name_of(id)} lines={card_of(state.roster, id, @matches)}/>
    }
  </tabs.Panel>
}

view Card(name: Str, lines: [Line]) {
  action send() {
    skip if running

    if await Clipboard.write(card.as_text(name, lines)) {
      toasts.show("{name}'s card is copied. Paste it into a message.", kind: :success)
    } else {
      toasts.show("This browser wouldn't copy the card.", kind: :warning)
    }
  }

  <article class="scout-card" aria-label="{name}'s card">
    <div class="running-head">
      <header>
        <avatar.Avatar name={name}/>
        <hgroup>
          <h2>{name}</h2>
          <p>{state.tournament.name}</p>
        </hgroup>
        <button
          class="ghost icon"
          aria-label="Copy {name}'s card"
          data-tip="Copy as a message"
          on.click={send()}
        >
          <Icon name={icons.copy_icon}/>
        </button>
      </header>
    </div>
    if lines.is_empty() { <p class="muted">"There are no matches left. Thank you!"</p> }
    <ol>
      for line in lines { <CardLine line={line}/> }
    </ol>
  </article>
}

view CardLine(line: Line) {
  <li class.past={state.roster.is_played(line.number)}>
    <b>"Q{line.number}"</b>
    <small>{line.time}</small>
    match line.job {
      :watch(it) => {
        <span class="job watch {it.alliance.name}" class.missed={it.is_missed}>
          <strong>{it.robot}</strong>
          if it.is_missed { " Missed" } else { " {it.station()}" }
        </span>
        if not it.is_missed {
          <span class="to-circle">
            for rating in 1..=max_rating { <span>"{rating}"</span> }
          </span>
        }
        if it.duty is some(duty) { <span class="job duty">{duty.label}</span> }
      }
      :duty(duty) => <span class="job duty">{duty.label}</span>
      :free => <span class="job free">"Free"</span>
    }
  </li>
}
