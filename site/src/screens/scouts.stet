// The crew: who scouts, and what else each of them has to do.
import avatar
import icons { Icon }
import unicode
import widgets/toasts
import ../actions
import ../rules/card { Job, card_of }
import ../rules/crew { Scout, ScoutId }
import ../state
import ./absences { Absences }

pub view Scouts() {
  live crew = state.roster.crew

  <AddScouts/>
  if not state.roster.schedule.matches.is_empty() and not @crew.present().is_empty() { <DayKey/> }
  <ul class="crew" tabindex="-1">
    for id in @crew.present() { <ScoutPanel id={id} scout={@crew.scouts[id]}/> }
  </ul>
  if @crew.scouts.any(it => it.has_left) {
    <div class="row former">
      <span class="muted">"No longer scouting, though what they saw still counts:"</span>
      for scout in @crew.scouts key scout.name {
        if scout.has_left {
          <button class="small" on.click={enlist([scout.name])}>"Bring back {scout.name}"</button>
        }
      }
    </div>
  }
}

view AddScouts() {
  var typed = ""

  live names = @typed.split(',')
    .list()
    .map(name => Text(unicode.trim(name)))
    .filter(name => not name.is_empty())

  <form
    class="panel add-scouts"
    on.submit={
      enlist(@names)
      @typed = ""
    }
  >
    <label>
      "Who's scouting?"
      <input placeholder="A name, or several with commas" value={edit @typed}/>
    </label>
    <button class="primary" disabled={@names.is_empty()}>
      <Icon name={icons.user_plus}/>"Add"
    </button>
  </form>
}

fn enlist(names: [Text]) {
  var trial = copy state.roster.crew
  repeated = names.filter(name => not trial.enlist(name))
  actions.change_crew(:enlist(names))
  if not repeated.is_empty() {
    toasts.show(
      "Already scouting: {repeated.join(", ")}. Add an initial if there are two.",
      kind: :warning,
    )
  }
}

view ScoutPanel(id: ScoutId, scout: Scout) {
  live load = state.roster.load_of(id)

  <li class="panel scout" id="scout-{id}">
    <div class="row">
      <avatar.Avatar name={scout.name}/>
      <NameField id={id} name={scout.name}/>
      <label>
        <input
          type="checkbox"
          aria-label="{scout.name} drives"
          checked={scout.drives}
          on.change={actions.change_crew(:set_drives(id, checked))}
        />
        "Drives"
      </label>
      <label>
        <input
          type="checkbox"
          aria-label="{scout.name} repairs"
          checked={scout.repairs}
          on.change={actions.change_crew(:set_repairs(id, checked))}
        />
        "Repairs"
      </label>
      <span class="load muted end">
        "{@load.made} seen · {@load.missed} missed · {@load.booked} booked"
      </span>
      <button
        class="ghost icon"
        aria-label="Remove {scout.name}"
        data-tip="Take off the roster"
        on.click={actions.change_crew(:remove(id))}
      >
        <Icon name={icons.user_minus}/>
      </button>
    </div>
    <Day id={id}/>
    <Absences id={id} scout={scout}/>
  </li>
}

view NameField(id: ScoutId, name: Str) {
  // A new key puts the saved name back in the field.
  var refusals = 0

  fn rename(typed: Str) {
    new_name = Text(unicode.trim(typed))
    if state.roster.crew.can_be_called(id, new_name) {
      actions.change_crew(:rename(id, new_name))
    } else {
      toasts.show("Each scout needs a name that no other has had.", kind: :warning)
      @refusals += 1
    }
  }

  <input
    class="scout-name"
    aria-label="Name of {name}"
    key={@refusals}
    value={name}
    on.change={rename(value)}
  />
}

// A scout's whole day as a strip, with a cell for each match.
view Day(id: ScoutId) {
  <div class="day" aria-hidden="true">
    for line in card_of(state.roster, id, state.roster.schedule.matches) {
      <i
        data-job={kind_of(line.job)}
        class.past={state.roster.is_played(line.number)}
        data-tip="Q{line.number}: {line.job.text()}"
      ></i>
    }
  </div>
}

view DayKey() {
  <ul class="look-key day-key" aria-hidden="true">
    <li><i data-job="watch" class="past"></i>"Seen"</li>
    <li><i data-job="missed"></i>"Missed"</li>
    <li><i data-job="watch"></i>"Booked"</li>
    <li><i data-job="duty"></i>"Needed elsewhere"</li>
    <li><i data-job="free"></i>"Free"</li>
  </ul>
}

fn kind_of(job: Job) -> Literal {
  match job {
    :watch(it) => if it.is_missed { "missed" } else { "watch" }
    :duty(_) => "duty"
    :free => "free"
  }
}
