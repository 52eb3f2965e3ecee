// The open tournament, which is saved in the browser. Only the functions here change it.
import storage
import extra/undo
import ./rules/sample
import ./rules/succession { Succession }
import ./rules/tournament { Tournament }

var history = undo.History<Succession>.new(max_steps: 200)

// What an earlier version of the page saved. It's only read, and stands in until the first change.
live earlier = storage.slot("tournament", Succession(sample.tournament()))

// Only the area :unsent outlasts a browser that's killed. Undo would erase another tab's work, so
// the history ends when that arrives.
live store =
  storage.slot("tournament", @earlier.value, area: :unsent, on.outside_change: @history.clear())

pub live succession = @store.value
pub live tournament = @succession.tournament()
pub live roster = @tournament.roster
pub live coverages = @tournament.targets.coverages(@roster)
pub live coverage_by_robot = Map.of(@coverages, it => (it.robot, it))
pub live is_unreadable = @store.is_unreadable or (@store.found is none and @earlier.is_unreadable)
pub live can_undo = @history.can_undo()
pub live can_redo = @history.can_redo()

// A tab that the browser has frozen doesn't hear what the others save.
task catch_up_on_waking {
  loop {
    await Window.wait_for(["visibilitychange", "pageshow"])
    @store.read_again()
  }
}

// What's saved now, even if this tab hasn't heard of it yet.
pub fn latest() -> Succession {
  @store.read_again()
  @store.value
}

pub fn change<R: Owned, E>(make_change: pure fn(edit Tournament) -> R fails E) -> R fails E {
  take_step(it => it.change(make_change))
}

pub fn replace(next: Tournament) { take_step(it => it.replace(copy next)) }

// Makes a change as one step that can be undone.
fn take_step<R: Owned, E>(make_change: pure fn(edit Succession) -> R fails E) -> R fails E {
  before = latest()
  answer = @store.change(make_change)
  if @tournament != before.tournament() { @history.record(before) }
  answer
}

pub fn step_back() {
  var step = latest()
  if @history.undo(edit step) { @store.change(it => it.restore(step)) }
}

pub fn step_forward() {
  var step = latest()
  if @history.redo(edit step) { @store.change(it => it.restore(step)) }
}
