// The buttons and the field in which the lead enters what a scout thought.
import icons { Icon }
import widgets/toasts
import ../actions
import ../navigation
import ../rules/report { Note, max_note, max_rating }
import ../rules/roster { Watch, WatchId }

// The notes that have been typed and not yet saved. Each is kept under its own scout, robot and
// match, so that it can't pass to a scout who takes over meanwhile.
var drafts = Map<WatchId, Text>()

pub view ReportFields(watch: Watch) {
  live subject = "{watch.robot} in match {watch.number}"
  live note: Text = @drafts.get(watch.id()) else watch.report.note
  live length = report.tidied(@note).char_count()

  <div class="report-fields">
    <div class="rating" role="group" aria-label="Rating of {@subject}">
      for rating in 1..=max_rating {
        <button
          aria-label="Rate {@subject} as {rating}"
          aria-pressed={watch.report.rating == rating}
          on.click={actions.change_report(watch.id(), :set_rating(rating))}
        >
          "{rating}"
        </button>
      }
      <button
        class="ghost icon"
        aria-label="Clear the rating of {@subject}"
        data-tip="Clear the rating"
        disabled={watch.report.rating is none}
        on.click={actions.change_report(watch.id(), :set_rating(none))}
      >
        <Icon name={icons.eraser}/>
      </button>
    </div>
    <textarea
      rows="1"
      aria-label="Note on {@subject}"
      aria-invalid={@length > max_note}
      placeholder="Note"
      enterkeyhint="done"
      value={@note}
      on.input={@drafts[watch.id()] = value}
      on.blur={save_note(watch.id())}
      on.keydown.enter.prevent={save_note(watch.id())}
    ></textarea>
    if @length > max_note {
      <small class="danger" role="alert">
        "A note can have {max_note} characters. This has {@length}, so it won't be saved."
      </small>
    }
  </div>
}

fn save_note(id: WatchId) {
  typed = @drafts.get(id) else return
  note = Note.of(report.tidied(typed)) else return
  _ = @drafts.swap_remove(id)
  actions.change_report(id, :set_note(note))
}

// A field that goes with its sheet, as by Escape or Back, doesn't hear that it has lost the focus.
task save_notes_on_closing {
  restart on navigation.robot, navigation.is_rating

  for id in @drafts.keys() { save_note(id) }
  if not @drafts.is_empty() {
    toasts.show("A note was too long, and wasn't saved.", kind: :warning)
  }

  @drafts.clear()
}
