// The robots that need the lead's attention, beside the board.
import icons { Icon }
import ../navigation
import ../parts/pips { Pips }
import ../rules/coverage { Coverage }
import ../rules/outlook
import ../state

const entries_shown = 5

pub view RunningOut() {
  live robots = outlook.running_out(state.coverages)

  <section class="panel running-out">
    <h2><Icon name={icons.hourglass}/>"Running out of chances" <Count count={@robots.size}/></h2>
    if @robots.is_empty() { <p class="muted">"No robot is down to its last chances."</p> }
    <Entries count={@robots.size}>
      for it in @robots {
        <Entry coverage={it}>
          "Needs {it.needed()} more from {it.remaining.with_noun("match", "matches")}"
          if it.to_book() > 0 { ", with " <em>"{it.to_book()} to book"</em> }
        </Entry>
      }
    </Entries>
  </section>
}

pub view OneOpinion() {
  live all = outlook.lone_opinions(state.roster, state.coverages)
  live stuck = @all.filter(it => it.second is none)

  <section class="panel one-opinion">
    <h2><Icon name={icons.user_round}/>"Only one opinion" <Count count={@all.size}/></h2>
    if @all.is_empty() { <p class="muted">"No robot rests on one scout's word."</p> }
    <Entries count={@stuck.size}>
      for it in @stuck key it.coverage.robot {
        <Entry coverage={it.coverage}>
          "Only {it.observer}, "
          <em>
            if it.coverage.remaining == 0 {
              "with no match left"
            } else {
              "and nobody else is booked"
            }
          </em>
        </Entry>
      }
    </Entries>
    if @stuck.size < @all.size {
      <p class="muted">"A second scout is booked for:"</p>
      <div class="robot-chips">
        for it in @all key it.coverage.robot {
          second = it.second else continue
          <button class="plain" on.click={navigation.open_robot(it.coverage.robot)}>
            <b>{it.coverage.robot}</b>
            " in Q{second.number}"
          </button>
        }
      </div>
    }
  </section>
}

pub view Unreachable() {
  live robots = outlook.unreachable(state.coverages)

  if not @robots.is_empty() {
    <section class="panel unreachable">
      <h2><Icon name={icons.circle_slash}/>"Target unreachable" <Count count={@robots.size}/></h2>
      <Entries count={@robots.size}>
        for it in @robots {
          <Entry coverage={it}>
            "{it.made} seen and {it.remaining} to play can't make {it.target}"
          </Entry>
        }
      </Entries>
    </section>
  }
}

view Count(count: Int) {
  <span class="count" class.zero={count == 0}>"{count}"</span>
}

// A long list is folded, so that it doesn't bury those below it. The style sheet hides the rest.
view Entries(count: Int, children: view()) {
  var is_open = false

  <ul class.folded={not @is_open}>children()</ul>
  if count > entries_shown {
    <button class="link more" aria-expanded={@is_open} on.click={@is_open = not @is_open}>
      if @is_open { "Show fewer" } else { "Show {count - entries_shown} more" }
    </button>
  }
}

view Entry(coverage: Coverage, children: view()) {
  <li>
    <button class="entry plain" on.click={navigation.open_robot(coverage.robot)}>
      <b>{coverage.robot}</b>
      <Pips coverage={coverage}/>
      <span class="why">children()</span>
    </button>
  </li>
}
