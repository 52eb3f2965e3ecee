// The open tournament, which is saved in the browser. Every change to it goes through `change`.
import storage
import extra/undo
import ./rules/sample
import ./rules/tournament { Tournament }

var history = undo.History<Tournament>.new(max_steps: 200)

// What an earlier version of the page saved. It's only read, and stands in until the first change.
live earlier = storage.slot("tournament", sample.tournament())

// Only the area :unsent outlasts a browser that's killed. Undo would erase another tab's work, so
// the history ends when that arrives.
live store =
  storage.slot("tournament", @earlier.value, area: :unsent, on.outside_change: @history.clear())

pub live tournament = @store.value
pub live roster = @tournament.roster
pub live coverages = @tournament.targets.coverages(@roster)
pub live coverage_by_robot = Map.of(@coverages, it => (it.robot, it))
pub live is_unreadable = @store.is_unreadable or (@store.found is none and @earlier.is_unreadable)
pub live can_undo = @history.can_undo()
pub live can_redo = @history.can_redo()

// A tab that the browser has frozen doesn't hear what the others save.
task catch_up_on_waking {
  loop {
    await Window.wait_for(["visibilitychange", "pageshow"])
    @store.read_again()
  }
}

// Makes a change as one step that can be undone.
pub fn change<R: Owned, E>(make_change: pure fn(edit Tournament) -> R fails E) -> R fails E {
  @store.read_again()
  before = copy @store.value
  answer = @store.change(make_change)
  if @store.value != before { @history.record(before) }
  answer
}

pub fn step_back() {
  @store.read_again()
  var restored = copy @store.value
  if @history.undo(edit restored) { @store.set(restored) }
}

pub fn step_forward() {
  @store.read_again()
  var restored = copy @store.value
  if @history.redo(edit restored) { @store.set(restored) }
}
