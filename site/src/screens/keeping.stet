// Backups, and moving on to another tournament.
import browser
import icons { Icon }
import json
import uploads
import widgets/dialog
import widgets/toasts
import ../actions
import ../navigation
import ../rules/backup
import ../rules/sample
import ../rules/tournament { Tournament }
import ../state
import ./list_editor

pub view Keeping() {
  <section class="panel keeping">
    <h2>"Your data"</h2>
    <p class="muted">"It's saved in this browser only. A backup can carry it to another device."</p>
    <div class="row">
      <button on.click={download()}><Icon name={icons.download}/>"Save a backup"</button>
      <uploads.FileButton
        accept=".json,application/json"
        multiple={false}
        on.files={for file in value { read_backup(file) }}
      >
        <Icon name={icons.upload}/>
        "Open a backup"
      </uploads.FileButton>
      <button on.click={start_afresh()}>"New tournament"</button>
      <button on.click={show_sample()}>"Load the sample"</button>
    </div>
  </section>
}

fn download() {
  Files.download(File([json.encode(state.tournament)], "scouting-roster.json"))
}

// A backup that has been read, and is waiting for the lead to agree to it.
var offered: Tournament? = none

action read_backup(file: File) {
  skip if running

  text = (await Files.read_text(file)) else ""
  @offered = backup.read(text)
  if @offered is none {
    toasts.show("That file isn't a backup that this page can read.", kind: :warning)
  }
}

// The action can't ask this itself. The file button replaces its field after each choice, and a
// question that began in that field would be withdrawn.
task offer_backup {
  run while @offered is not none

  restored = copy (@offered else return)
  if await may_replace("Open the backup") {
    replace_with(restored)
    toasts.show("The backup is open.", kind: :success)
  }

  @offered = none
}

pub action start_afresh() {
  skip if running

  if not await may_replace("Start a new one") { return }
  replace_with(state.tournament.next())
  navigation.go_to(:setup)
}

action show_sample() {
  skip if running

  if not await may_replace("Load the sample") { return }
  replace_with(sample.tournament())
  navigation.go_to(:board)
}

// Her answer is for this tournament, and not for one that another tab has put in its place.
fn may_replace(accept: Str) -> Bool {
  asked_in = copy state.succession
  is_agreed = await agrees_to_replace(accept)
  is_agreed and actions.is_same_tournament(asked_in)
}

// Asks, unless there's only the sample to lose.
fn agrees_to_replace(accept: Str) -> Bool {
  (question, detail) = if not state.tournament.is_sample {
    (
      "Replace this tournament?",
      "Its match list and observations will go. Save a backup first if you want to keep them.",
    )
  } else if sample.has_other_names(state.roster.crew) {
    ("Replace the sample?", "The scouts that you added or renamed will go with it.")
  } else {
    return true
  }

  await dialog.confirm(question, detail: detail, accept: accept, is_destructive: true)
}

fn replace_with(next: Tournament) {
  state.replace(next)
  list_editor.discard()
}
