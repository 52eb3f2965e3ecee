// Backups, and moving on to another tournament.
import browser
import icons { Icon }
import json
import uploads
import widgets/toasts
import ../actions
import ../asking
import ../navigation
import ../rules/backup
import ../rules/question { Replacement }
import ../rules/sample
import ../rules/tournament { Tournament }
import ../state
import ./list_editor

pub view Keeping() {
  <section class="panel keeping">
    <h2>"Your data"</h2>
    <p class="muted">"It's saved in this browser only. A backup can carry it to another device."</p>
    <div class="row">
      <button on.click={download()}><Icon name={icons.download}/>"Save a backup"</button>
      <uploads.FileButton
        accept=".json,application/json"
        multiple={false}
        on.files={for file in value { read_backup(file) }}
      >
        <Icon name={icons.upload}/>
        "Open a backup"
      </uploads.FileButton>
      <button on.click={start_afresh()}>"New tournament"</button>
      <button on.click={show_sample()}>"Load the sample"</button>
    </div>
  </section>
}

fn download() {
  Files.download(File([json.encode(state.tournament)], "scouting-roster.json"))
}

// A backup that has been read, and is waiting for the lead to agree to it.
var offered: Tournament? = none

action read_backup(file: File) {
  skip if running

  text = (await Files.read_text(file)) else ""
  @offered = backup.read(text)
  if @offered is none {
    toasts.show("That file isn't a backup that this page can read.", kind: :warning)
  }
}

// The action can't ask this itself. The file button replaces its field after each choice, and a
// question that began in that field would be withdrawn.
task offer_backup {
  run while @offered is not none

  restored = copy (@offered else return)
  if await ask_to_replace(:backup) {
    replace_with(restored)
    toasts.show("The backup is open.", kind: :success)
  }

  @offered = none
}

pub action start_afresh() {
  skip if running

  if not await ask_to_replace(:new_tournament) { return }
  replace_with(state.tournament.next())
  navigation.go_to(:setup)
}

action show_sample() {
  skip if running

  if not await ask_to_replace(:sample) { return }
  replace_with(sample.tournament())
  navigation.go_to(:board)
}

fn ask_to_replace(replacement: Replacement) -> Bool {
  asked = question.about_replacing(state.tournament, replacement)
  await asking.get_go_ahead(asked, copy state.succession)
}

fn replace_with(next: Tournament) {
  state.replace(next)
  list_editor.discard()
}
