// A roster for a robotics team's scouts. The rules are in rules/, and the saved state in
// state.stet.
import icons { Icon }
import widgets/toasts
import ./screens/board { Board }
import ./state

view Page() {
  <div class="shell">
    <header>
      <span class="brand"><Icon name={icons.binoculars}/>"Scouting Roster"</span>
    </header>
    <main class="page">
      <h1>{state.tournament.name}</h1>
      <Board/>
    </main>
    <toasts.ToastList/>
  </div>
}
