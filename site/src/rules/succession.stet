// The saved tournament, with enough of its past to tell whether a question that has been left open
// is still about the same tournament and scout. Their contents can't say so: a backup may be just
// like the day that it replaces, and a scout may have been renamed.
import format
import json { Json }
import ./crew { ScoutId }
import ./tournament { Tournament }

pub type Succession {
  open: format.Flat<Tournament>,
  // How often the tournament has been replaced. Undo never takes this back.
  replacements: Int = 0,
  // What that count was when the open tournament arrived. Undo brings it back with its tournament.
  arrival: Int = 0,
  // A place in this tournament's crew, for each time that Undo has emptied one.
  vacated: List<ScoutId> = [],
}
  // Once a tournament or a scout has gone, nothing that comes later is taken for the same.
  claim every method { @replacements >= old @replacements }
  claim every method {
    @replacements > old @replacements
      or every scout: ScoutId { @times_vacated(scout) >= (old self).times_vacated(scout) }
  }

pub Succession is Json

pub fn Succession.new(take tournament: Tournament) -> Succession {
  Succession { open: format.Flat(tournament) }
}

pub fn Succession.tournament(self) -> Tournament { @open.value }

pub fn Succession.has_tournament_of(self, was: Succession) -> Bool {
  @replacements == was.replacements
}

pub fn Succession.has_scout_of(self, was: Succession, scout: ScoutId) -> Bool {
  @has_tournament_of(was) and @times_vacated(scout) == was.times_vacated(scout)
}

fn Succession.times_vacated(self, scout: ScoutId) -> Size { @vacated.count(it => it == scout) }

// An ordinary change, which leaves the tournament and its scouts who they were.
pub fn Succession.change<R: Owned, E>(
  edit self,
  make_change: pure fn(edit Tournament) -> R fails E,
) -> R fails E {
  claim @has_tournament_of(old self) and @arrival == old @arrival and @vacated == old @vacated

  make_change(edit @open.value)
}

pub fn Succession.replace(edit self, take next: Tournament) {
  claim @tournament() == next and not @has_tournament_of(old self)
  claim @arrival > old @replacements and @arrival == @replacements

  @open = format.Flat(next)
  @replacements += 1
  @arrival = @replacements
  @vacated.clear()
}

// Goes to another step of the history, as Undo and Redo do.
pub fn Succession.restore(edit self, step: Succession) {
  claim @tournament() == step.tournament() and @arrival == step.arrival
  claim @has_tournament_of(old self) == (step.arrival == old @arrival)
  claim every scout in 0..(old self).scout_count() {
    @has_scout_of(old self, scout) == (step.arrival == old @arrival and scout < @scout_count())
  }

  if step.arrival == @arrival {
    for scout in step.scout_count()..@scout_count() { @vacated.push(scout) }
    @open = step.open
  } else {
    @replace(step.tournament())
    @arrival = step.arrival
  }
}

fn Succession.scout_count(self) -> Size { @open.value.roster.crew.scouts.size }
