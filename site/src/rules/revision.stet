// The changes that can cost observations which the lead hasn't picked out herself.
import ./roster { Roster, Watch }
import ./schedule { Schedule }

pub type Revision = use_list(Schedule) | reopen(Int)

// Makes a revision, unless it would lose an observation that the lead hasn't `agreed` to lose. Then
// it changes nothing, and returns all that she has to be asked about.
pub fn apply(edit roster: Roster, revision: Revision, agreed: [Watch]) -> List<Watch>? {
  spec would_be = revised(old roster, revision)
  claim if result is none { roster == would_be } else { identical(roster, old roster) }
  claim every watch in old roster.watches {
    if is_observation(watch, old roster) { roster.watches.has(watch) or agreed.has(watch) }
  }

  // She's asked only when there's something new to agree to, and about just what would go.
  claim if result is some(lost) {
    lost.any(watch => not agreed.has(watch))
      and lost == (old roster.watches).filter(watch => {
        is_observation(watch, old roster) and not would_be.watches.has(watch)
      })
  }

  after = revised(roster, revision)
  lost = roster.watches.filter(watch => {
    roster.is_played(watch.number) and not watch.is_missed and not after.watches.has(watch)
  })

  if lost.any(watch => not agreed.has(watch)) { return lost }
  roster = after
  none
}

fn revised(take roster: Roster, revision: Revision) -> Roster {
  match revision {
    :use_list(schedule) => roster.set_schedule(schedule)
    :reopen(number) => roster.go_to(number)
  }

  roster
}

spec fn is_observation(watch: Watch, roster: Roster) -> Bool {
  watch.number <= roster.played_through and not watch.is_missed
}
