// The lead's main screen.
import ../state
import ./match_rows { MatchRows }

pub view Board() {
  live played = state.roster.schedule.matches.filter(game => state.roster.is_played(game.number))

  <div class="board">
    <div class="schedule">
      <section class="coming">
        <header><h2>"Still to play"</h2></header>
        <MatchRows matches={state.roster.upcoming()} label="Still to play"/>
      </section>
      if not @played.is_empty() {
        <section class="played">
          <header>
            <h2>"Played"</h2>
            <p class="muted">"Newest first. Choose a robot to correct who saw it."</p>
          </header>
          <MatchRows matches={@played.reversed()} label="Played"/>
        </section>
      }
    </div>
  </div>
}
