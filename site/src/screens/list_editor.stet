// Where the lead pastes the match list, and sees what it would do before she uses it.
import storage
import extra/code_view
import widgets/toasts
import ../actions
import ../rules/match_list { Reading }
import ../rules/schedule { Schedule }
import ../state

const example = """
  Q1  9:00  254 1678 971  vs  118 148 2056
  Q2  9:08  33 67 217  vs  469 1114 610
  """

const lines_shown = 5

live saved_text = match_list.write(state.roster.schedule)

// A half-corrected list, which this tab keeps through a reload. It's none while the editor has the
// list that's in use.
live draft = storage.slot<Text?>("list_draft", none, area: :session)

var text = @draft.value else @saved_text

live reading = match_list.read(@text)
live is_changed = @reading.schedule != state.roster.schedule

live is_usable = @is_changed
  and @reading.problems.is_empty()
  and not @reading.schedule.matches.is_empty()
  and not state.tournament.is_sample

task keep_draft {
  restart on @text
  @draft.set(if @text == @saved_text { none } else { copy @text })
}

task follow_saved_list {
  restart on @saved_text
  if @draft.value is none or @text == @saved_text { discard() }
}

pub view ListEditor() {
  live line_sizes = @text.lines().map(line => line.size)
  live marks = @reading.problems.map(it => {
    code_view.Mark { line: it.line_number, start: 0, end: @line_sizes[it.line_number - 1] }
  })

  <form class="panel list-editor" on.submit={use_list()}>
    <h2>"Match list"</h2>
    if state.tournament.is_sample {
      <p class="alert">"This list is the sample's. Choose “Start your own” to paste yours."</p>
    }
    <p class="muted">
      "Paste it from the event's site or a spreadsheet. "
      "Each line has a match number, then the red robots, then the blue, unless it or a heading puts Blue first."
    </p>
    <code_view.CodeField
      aria-label="Match list"
      placeholder={example}
      disabled={state.tournament.is_sample}
      marks={@marks}
      value={edit @text}
    />
    <Preview reading={@reading}/>
    <footer>
      <button class="primary" disabled={not @is_usable}>"Use this list"</button>
      if @text != @saved_text {
        <button type="button" on.click={discard()}>"Discard changes"</button>
      }
    </footer>
  </form>
}

pub fn discard() {
  @text = copy @saved_text
  @draft.set(none)
}

view Preview(reading: Reading) {
  live strays = match_list.strays(reading.schedule)
  live gaps = match_list.gaps(reading.schedule)
    .map(((first, last)) => if first == last { "{first}" } else { "{first} to {last}" })

  <div class="preview" role="status">
    if reading.schedule.matches.first() is some(first) {
      <p class="summary">
        <b>{reading.schedule.matches.size.with_noun("match", "matches")}</b>
        " and "
        <b>{reading.schedule.robots().size.with_noun("robot", "robots")}</b>
        ". Match {first.number} is "
        <b class="red">{first.red.join(" ")}</b>
        " against "
        <b class="blue">{first.blue.join(" ")}</b>
        "."
      </p>
    }
    for problem in reading.problems[..min(lines_shown, reading.problems.size)] {
      <p class="alert danger">{problem.text()}</p>
    }
    if reading.problems.size > lines_shown {
      <p class="alert danger">"And {reading.problems.size - lines_shown} more."</p>
    }
    if reading.problems.is_empty() and not @gaps.is_empty() {
      <p class="alert warning">"Match numbers missing from the list: {@gaps.join(", ")}."</p>
    }
    if not @strays.is_empty() {
      <p class="alert warning">
        "Check for typos or scores. These play only once: {@strays.join(", ")}."
      </p>
    }
    if reading.skipped.first() is some(line) {
      <p class="muted skipped">
        "Skipped {reading.skipped.size.with_noun("line", "lines")} with no match, such as “{line}”."
      </p>
    }
    if @is_usable { <Consequences schedule={reading.schedule}/> }
  </div>
}

view Consequences(schedule: Schedule) {
  live after = state.roster.with_schedule(schedule)
  live dropped = state.roster.watches.size - @after.watches.size

  if @dropped > 0 {
    <p class="alert warning">
      "This list would drop {@dropped.with_noun("assignment", "assignments")}."
    </p>
  }
  if @after.last_played() is some(last) {
    <p class="alert">
      "Matches up to {last.number} stay played. For another event, start a new tournament first."
    </p>
  }
}

action use_list() {
  skip if running

  if not @is_usable { return }
  schedule = copy @reading.schedule
  attempt = await actions.carry_out(:use_list(copy schedule))
  if attempt is not some(:applied(_)) { return }
  actions.announce_dropped(attempt)
  discard()
  toasts.show("The list has {schedule.matches.size.with_noun("match", "matches")}.", kind: :success)
}
