// The changes that can cost reports, or observations which the lead hasn't picked out herself.
import ./crew { CrewChange, ScoutId }
import ./planner
import ./roster { Roster, Watch, WatchId, has_report_of }
import ./schedule { Robot, Schedule }
import ./targets { Targets }

pub type Revision =
  | use_list(Schedule)
  | reopen(Int)
  | change_crew(CrewChange)
  | clear_bookings
  | plan_afresh
  | withdraw_miss(Int, Robot)
  | assign(Int, Robot, ScoutId)
  | unassign(Int, Robot)

// The lead has picked out the observations that such a change costs, but maybe not their reports.
fn Revision.is_by_hand(self) -> Bool { self is :assign(_, _, _) | :unassign(_, _) }

// The one scout whom a revision is about, if there is one.
pub fn Revision.scout(self, roster: Roster) -> ScoutId? {
  match self {
    :change_crew(change) => change.scout()
    :assign(_, _, scout) => scout
    :withdraw_miss(number, robot) | :unassign(number, robot) =>
      roster.watch_on(number, robot)?.scout
    :use_list(_) | :reopen(_) | :clear_bookings | :plan_afresh => none
  }
}

// The watches whose observations would go, and those whose reports would.
pub data Loss { observations: List<Watch> = [], reports: List<Watch> = [] }

// How trying a revision went. `dropped` is how many fewer watches the roster has.
pub type Attempt = applied(dropped: Int) | refused | would_lose(Loss)

// Makes a revision, unless it would lose something that the lead hasn't `agreed` to lose. Then it
// changes nothing, and returns all that she has to be asked about.
pub fn apply(edit roster: Roster, targets: Targets, revision: Revision, agreed: Loss) -> Attempt {
  spec would_be = roster_after(old roster, targets, revision)
  claim (result == :refused) == (would_be is none)
  claim if result is :applied(dropped) {
    would_be == roster and dropped == old roster.watches.size - roster.watches.size
  } else {
    identical(roster, old roster)
  }

  claim every watch in old roster.watches {
    if result is not :would_lose(_) and is_at_stake(watch, old roster, revision) {
      is_on_record(watch, roster) or agreed.observations.has(watch)
    }
  }

  claim every watch in old roster.watches {
    not watch.has_report() or has_report_of(watch, roster) or agreed.reports.has(watch)
  }

  // However the day has moved on since she was asked, her answer ends no match.
  claim roster.played_through <= old roster.played_through

  // She's asked only when there's something new to agree to, and about just what would go.
  claim if result is :would_lose(lost) and would_be is some(then) {
    (lost.observations.any(watch => not agreed.observations.has(watch))
        or lost.reports.any(watch => not agreed.reports.has(watch)))
      and lost.observations == (old roster.watches).filter(watch => {
        is_at_stake(watch, old roster, revision) and not is_on_record(watch, then)
      })
      and lost.reports == (old roster.watches).filter(watch => {
        watch.has_report() and not has_report_of(watch, then)
      })
  }

  after = roster_after(roster, targets, revision) else return :refused
  lost = loss_between(roster, after, revision)
  is_agreed = lost.observations.all(watch => agreed.observations.has(watch))
    and lost.reports.all(watch => agreed.reports.has(watch))
  if not is_agreed { return :would_lose(lost) }
  dropped = roster.watches.size - after.watches.size
  roster = after
  :applied(dropped)
}

fn loss_between(before: Roster, after: Roster, revision: Revision) -> Loss {
  claim result.observations == before.watches.filter(watch => {
    is_at_stake(watch, before, revision) and not is_on_record(watch, after)
  })

  claim result.reports
    == before.watches.filter(watch => watch.has_report() and not has_report_of(watch, after))

  kept = by_id(after)
  Loss {
    observations: before.watches.filter(watch => {
      not revision.is_by_hand()
        and (before.is_or_was_made(watch) or revision.makes_observation_of(watch, before))
        and not (kept.get(watch.id()) is some(same) and after.is_or_was_made(same))
    }),
    reports: before.watches.filter(watch => {
      watch.has_report() and kept.get(watch.id())?.report != watch.report
    }),
  }
}

fn by_id(roster: Roster) -> Map<WatchId, Watch> {
  claim every watch in roster.watches { result.get(watch.id()) == watch }
  claim every id, watch in result { watch.id() == id and roster.watches.has(watch) }

  Map.of(roster.watches, watch => (watch.id(), watch))
}

// Returns none if the roster refuses the revision, as it can an assignment.
fn roster_after(take roster: Roster, targets: Targets, revision: Revision) -> Roster? {
  match revision {
    :use_list(schedule) => roster.set_schedule(schedule)
    :reopen(number) => roster.reopen(number)
    :change_crew(change) => roster.change_crew(crew => crew.apply(change))
    :clear_bookings => roster.clear_bookings()
    :plan_afresh => {
      roster.clear_bookings()
      planner.fill_gaps(edit roster, targets)
    }
    :withdraw_miss(number, robot) => roster.set_missed(number, robot, false)
    :assign(number, robot, scout) => roster.assign(number, robot, scout) catch _ { return none }
    :unassign(number, robot) => roster.unassign(number, robot)
  }

  roster
}

// To withdraw a miss in a match that has been ended is to say that its scout saw the robot.
fn Revision.makes_observation_of(self, watch: Watch, roster: Roster) -> Bool {
  self is :withdraw_miss(number, robot)
    and watch.is_missed
    and watch.is_at(number, robot)
    and roster.has_been_ended(number)
}

spec fn is_at_stake(watch: Watch, roster: Roster, revision: Revision) -> Bool {
  if revision is :assign(_, _, _) | :unassign(_, _) {
    false
  } else if watch.is_missed {
    revision == :withdraw_miss(watch.number, watch.robot)
      and (watch.number <= roster.played_through or watch.number <= roster.reopened_through)
  } else {
    watch.number <= roster.played_through or watch.was_made
  }
}

// Whether the roster says that this scout saw this robot in this match. A booking doesn't say so.
spec fn is_on_record(watch: Watch, roster: Roster) -> Bool {
  any kept in roster.watches {
    (kept.number, kept.robot, kept.scout) == (watch.number, watch.robot, watch.scout)
      and not kept.is_missed
      and (kept.number <= roster.played_through or kept.was_made)
  }
}
