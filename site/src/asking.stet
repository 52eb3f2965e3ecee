// The one place where the page puts a question to the lead. Its words are in rules/question.stet.
import widgets/dialog
import widgets/toasts
import ./rules/question { Question, gone_since }
import ./rules/revision { Revision }
import ./rules/succession { Succession }
import ./state

// Asks the question, if there is one, and then reads what's saved again. Returns false if the lead
// declines, or if what she acted on in `began_in` has gone, which she's then told.
pub fn get_go_ahead(asked: Question?, began_in: Succession, wanted: read Revision? = none) -> Bool {
  if asked is some(it) {
    is_agreed =
      await dialog.confirm(it.title, detail: it.detail, accept: it.accept, is_destructive: true)
    if not is_agreed { return false }
  }

  gone = gone_since(began_in, state.latest(), wanted) else return true
  toasts.show(gone.notice, kind: :warning)
  false
}
