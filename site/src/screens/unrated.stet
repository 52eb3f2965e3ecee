// The observations that still need a rating: their count on the board, and the list that it opens.
import icons { Icon }
import widgets/dialog
import ../navigation
import ../parts/report_fields { ReportFields }
import ../rules/outlook
import ../rules/roster { WatchId }
import ../state

live observations = outlook.rival_observations(state.roster)
live unrated = @observations.filter(it => it.report.rating is none).map(it => it.id())

live summary = if @unrated.is_empty() {
  "No observation needs a rating."
} else {
  "{@unrated.size.with_noun("observation needs", "observations need")} a rating."
}

pub view Unrated() {
  <section class="panel unrated">
    <p>{@summary}</p>
    <button disabled={@unrated.is_empty()} on.click={navigation.open_ratings()}>
      <Icon name={icons.star}/>
      "Rate"
    </button>
  </section>
  if navigation.is_rating { <RatingSheet/> }
}

view RatingSheet() {
  // A row stays once it has its rating, so that a note can follow and the rest don't move.
  var listed = Set<WatchId>.of(@unrated)

  task list_new_ones {
    restart on @unrated
    for id in @unrated { @listed.add(id) }
  }

  <dialog.Sheet
    side={:right}
    class="rating-sheet"
    aria-label="Ratings"
    on.close={navigation.close_ratings()}
  >
    <header>
      <hgroup>
        <h2>"Ratings"</h2>
        <p role="status">{@summary}</p>
      </hgroup>
      <button class="ghost icon" aria-label="Close" on.click={navigation.close_ratings()}>
        <Icon name={icons.x}/>
      </button>
    </header>
    <ol>
      for watch in @observations.filter(it => @listed.has(it.id())) key watch.id() {
        <li>
          <h3>
            <b>{watch.robot}</b>
            " in Q{watch.number}, seen by {state.roster.name_of(watch.scout)}"
          </h3>
          <ReportFields watch={watch}/>
        </li>
      }
    </ol>
  </dialog.Sheet>
}
