// The lead's main screen.
import ../state
import ./attention { OneOpinion, RunningOut, Unreachable }
import ./plan { Plan }
import ./field { Field }
import ./match_rows { MatchRows }
import ./unrated { Unrated }

pub view Board() {
  live upcoming = state.roster.upcoming()
  live played = state.roster.schedule.matches.filter(game => state.roster.is_played(game.number))

  <div class="board">
    <div class="now"><Field/></div>
    <aside aria-label="How the scouting stands">
      <Plan/>
      <Unrated/>
      <Unreachable/>
      <RunningOut/>
      <OneOpinion/>
    </aside>
    <div class="schedule">
      if @upcoming.size > 1 {
        <section class="coming">
          <header>
            <h2>"Coming up"</h2>
            if not @played.is_empty() {
              <button class="link" on.click={Window.scroll_to("played")}>
                "Correct a played match"
              </button>
            }
          </header>
          <MatchRows matches={@upcoming[1..]} label="Coming up"/>
        </section>
      }
      if not @played.is_empty() {
        <section class="played" id="played">
          <header>
            <h2>"Played"</h2>
            <p class="muted">"Newest first. Choose a robot to correct who saw it."</p>
          </header>
          <MatchRows matches={@played.reversed()} label="Played"/>
        </section>
      }
    </div>
  </div>
}
