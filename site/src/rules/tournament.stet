// Everything that's saved about one event.
import json { Json }
import ./crew { Crew, Scout }
import ./picks { Picks }
import ./roster { Roster }
import ./targets { Targets }

pub data Tournament is Json {
  name: Text = "",
  roster: Roster,
  targets: Targets = Targets {},
  is_sample: Bool = false,
  picks: Picks = Picks(),
}

// A blank tournament to follow this one. A team's own scouts and settings carry over.
pub fn Tournament.next(self) -> Tournament {
  claim result.roster.watches.is_empty() and result.roster.schedule.matches.is_empty()
  claim result.picks == Picks()

  if @is_sample { return Tournament { roster: Roster() } }

  staying = @roster.crew.scouts.filter(scout => not scout.has_left)
  scouts = staying.map(scout => Scout { ..scout, absences: [] })
  roster = Roster(crew: Crew { ..@roster.crew, scouts })
  Tournament { roster, targets: Targets { usual: @targets.usual }, picks: Picks() }
}
