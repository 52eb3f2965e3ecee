// The buttons and the field in which the lead enters what a scout thought.
import icons { Icon }
import ../actions
import ../rules/report { Note, max_note, max_rating }
import ../rules/roster { Watch }

// Give this the watch's id as its key, so that a half-typed note can't pass to another scout.
pub view ReportFields(watch: Watch) {
  live subject = "{watch.robot} in match {watch.number}"

  <div class="report-fields">
    <div class="rating" role="group" aria-label="Rating of {@subject}">
      for rating in 1..=max_rating {
        <button
          aria-label="Rate {@subject} as {rating}"
          aria-pressed={watch.report.rating == rating}
          on.click={actions.change_report(watch.id(), :set_rating(rating))}
        >
          "{rating}"
        </button>
      }
      <button
        class="ghost icon"
        aria-label="Clear the rating of {@subject}"
        data-tip="Clear the rating"
        disabled={watch.report.rating is none}
        on.click={actions.change_report(watch.id(), :set_rating(none))}
      >
        <Icon name={icons.eraser}/>
      </button>
    </div>
    <NoteField
      label="Note on {@subject}"
      note={watch.report.note}
      on.change={actions.change_report(watch.id(), :set_note(value))}
    />
  </div>
}

view NoteField(label: Str, note: Str, on.change: Note) {
  // What has been typed and not yet saved.
  var draft: Text? = none

  live length = report.tidied(@draft else note).char_count()

  fn save() {
    typed = Note.of(report.tidied(@draft else return)) else return
    @draft = none
    on.change(typed)
  }

  // Escape closes the sheet, and a field that's removed doesn't hear that it has lost the focus.
  <textarea
    rows="1"
    aria-label={label}
    aria-invalid={@length > max_note}
    placeholder="Note"
    enterkeyhint="done"
    value={@draft else note}
    on.input={@draft = value}
    on.blur={save()}
    on.keydown.enter.prevent={save()}
    on.keydown.escape={save()}
  ></textarea>
  if @length > max_note {
    <small class="danger" role="alert">
      "A note can have {max_note} characters. This has {@length}, so it won't be saved."
    </small>
  }
}
