// The pick list, which the lead arranges during the day and crosses off as the teams choose.
import icons { Icon }
import extra/sortable { Sortable }
import widgets/toasts
import ../actions
import ../navigation
import ../rules/pick_list { Entry }
import ../rules/picks { Group }
import ../state
import ./field { is_first_click }

live entries = pick_list.entries(state.roster, state.tournament.picks)

pub view Picks() {
  <div class="picks">
    <header class="panel">
      <h2 class="next-pick" aria-live="polite">
        if pick_list.next_pick(@entries) is some(robot) {
          "Next pick: "
          <b>{robot}</b>
        } else {
          "There's no next pick."
        }
      </h2>
      <button aria-label="Copy as a message" on.click={send()}>
        <Icon name={icons.copy_icon}/>
        <span class="wide-only">"Copy as a message"</span>
      </button>
      <button class="primary" aria-label="Print" on.click={Window.print()}>
        <Icon name={icons.printer}/>
        <span class="wide-only">"Print"</span>
      </button>
    </header>
    for group in Group.all { <Part group={group}/> }
  </div>
}

action send() {
  skip if running

  if await Clipboard.write(pick_list.as_text(state.roster, @entries)) {
    toasts.show("The pick list is copied. Paste it into a message.", kind: :success)
  } else {
    toasts.show("This browser wouldn't copy the pick list.", kind: :warning)
  }
}

view Part(group: Group) {
  live rows = @entries.filter(it => it.group == group)

  <section class="panel" class.no-picks={@rows.is_empty()} data-group={group.name} tabindex="-1">
    <hgroup>
      <h2>{group.label}</h2>
      <p>{hint(group, @rows.is_empty())}</p>
    </hgroup>
    if @rows.is_empty() { return }
    if group == :shortlisted {
      <Sortable
        items={@rows}
        id={it => it.robot}
        name={it => it.robot}
        label={group.label}
        by_handle_only
        on.move={move(value)}
      >
        view row(entry) { <Row entry={entry}/> }
      </Sortable>
    } else {
      <ol>
        for entry in @rows { <li><Row entry={entry}/></li> }
      </ol>
    }
  </section>
}

table hint(group: Group, is_empty: Bool) -> Str {
  :shortlisted | true  => "Shortlist a robot to put it first, in your own order."
  :shortlisted | false => "To move a robot, drag its handle, or tap that and then its new place. To remove it, press Shortlist again."
  _            | true  => "There are none."
  :other       | false => "Every scout weighs the same. Choose a robot to change its reports."
  :do_not_pick | false => "None of these is ever the next pick."
}

fn move(wanted: sortable.Move<Text>) {
  actions.change(it => it.picks.move(wanted.id, wanted.before))
}

fn set_group(robot: Str, group: Group) { actions.change(it => it.picks.set_group(robot, group)) }

fn set_taken(robot: Str, is_taken: Bool) {
  actions.change(it => it.picks.set_taken(robot, is_taken))
}

view Row(entry: Entry) {
  live robot = entry.robot

  <div class="pick" data-robot={@robot}>
    <button class="link robot-link" on.click={navigation.open_robot(@robot)}>
      if entry.is_taken { <s>{@robot}</s> } else { {@robot} }
    </button>
    <p class="merit">
      if entry.score is some(score) {
        <b class="score">{score.text()}</b>
        <small>{score.basis()}</small>
        if score.mark() is some(mark) {
          <span class="badge" class.warning={mark == :disagreement}>{mark.label}</span>
        }
      } else {
        <small>"No ratings"</small>
      }
    </p>
    <div class="notes">
      for watch in pick_list.noted(state.roster, @robot) key watch.number {
        <p>
          "{watch.report.note} "
          <small>"{state.roster.name_of(watch.scout)}, Q{watch.number}"</small>
        </p>
      }
    </div>
    <div class="pick-buttons">
      <GroupButton entry={entry} group={:shortlisted}/>
      <GroupButton entry={entry} group={:do_not_pick}/>
      <button
        aria-label="Taken {@robot}"
        aria-pressed={entry.is_taken}
        on.click={if is_first_click(event) { set_taken(@robot, not entry.is_taken) }}
      >
        "Taken"
      </button>
    </div>
  </div>
}

view GroupButton(entry: Entry, group: Group) {
  <button
    aria-label="{group.label} {entry.robot}"
    aria-pressed={entry.group == group}
    on.click={set_group(entry.robot, if entry.group == group { :other } else { group })}
  >
    {group.label}
  </button>
}
