// The open tournament, which is saved in the browser. Every change to it goes through `change`.
import storage
import ./rules/sample
import ./rules/tournament { Tournament }

live store = storage.slot("tournament", sample.tournament())

pub live tournament = @store.value
pub live roster = @tournament.roster
pub live coverages = @tournament.targets.coverages(@roster)
pub live coverage_by_robot = Map.of(@coverages, it => (it.robot, it))
pub live is_unreadable = @store.is_unreadable

pub fn change<R: Owned, E>(make_change: pure fn(edit Tournament) -> R fails E) -> R fails E {
  @store.change(make_change)
}
