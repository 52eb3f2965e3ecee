// How the whole day is going: the totals, and the robots that need the lead's attention.
import ./coverage {
  Coverage, is_observer, is_sole_observer, matches_left, observations_made, rests_on_one_scout,
}
import ./roster { Roster, Watch }
import ./targets { Targets }
import ./crew { ScoutId }

// What has become of the observations that the targets ask for. Extra ones aren't counted, so that
// a robot that's seen often can't make up for one that isn't.
pub data Totals { wanted: Int, made: Int, booked: Int, to_book: Int, out_of_reach: Int }

pub fn totals(coverages: [Coverage]) -> Totals {
  claim result.wanted == coverages.sum(it => it.target)
  claim result.made + result.booked + result.to_book + result.out_of_reach == result.wanted
  claim result.made == coverages.sum(it => min(it.target, it.made))
  claim result.made + result.booked == coverages.sum(it => min(it.target, it.made + it.booked))
  claim result.out_of_reach == coverages.sum(it => max(0, it.target - it.made - it.remaining))

  // The page says that every target in reach is covered only when that's so.
  claim (result.to_book == 0) == every it in coverages {
    it.made + it.booked >= it.target or it.booked == it.remaining
  }

  var sum = Totals { wanted: 0, made: 0, booked: 0, to_book: 0, out_of_reach: 0 }
  for it in coverages {
    sum.wanted += it.target
    sum.made += min(it.made, it.target)
    sum.booked += min(it.booked, it.needed())
    sum.to_book += it.to_book()
    sum.out_of_reach += max(0, it.needed() - it.remaining)
  }

  sum
}

// Those that still lack scouts come first, and then those with no match to spare.
pub fn running_out(coverages: [Coverage]) -> List<Coverage> {
  claim is_permutation(result, coverages.filter(it => it.is_running_out()))

  found = coverages.filter(it => it.is_running_out())
  found.sorted_by(it => (it.to_book() == 0, it.standing != :none_to_spare))
}

pub fn unreachable(coverages: [Coverage]) -> List<Coverage> {
  claim is_permutation(result, coverages.filter(it => it.standing == :unreachable))

  coverages.filter(it => it.standing == :unreachable)
}

// `second` is the first booking of a different scout, if there is one.
pub data LoneOpinion { coverage: Coverage, observer: Text, second: Watch? }

pub fn lone_opinions(roster: Roster, coverages: [Coverage]) -> List<LoneOpinion> {
  claim result.map(it => it.coverage) == coverages.filter(it => it.has_one_opinion())
  claim every it in coverages {
    if it.has_one_opinion() {
      any lone in result { lone.coverage.robot == it.robot }
    }
  }

  claim every it in result {
    scout = it.coverage.observers[0]
    it.observer == roster.crew.scouts[scout].name
      and is_first_other_look(roster, it.coverage.robot, scout, it.second)
  }

  coverages.filter(it => it.has_one_opinion()).map(coverage => {
    observer = coverage.observers[0]
    others = roster.watches.filter(watch => {
      watch.robot == coverage.robot and watch.scout != observer and not watch.is_missed
    })

    LoneOpinion {
      coverage,
      observer: roster.name_of(observer),
      second: others.min_by(it => it.number),
    }
  })
}

spec fn is_first_other_look(roster: Roster, robot: Str, scout: ScoutId, found: Watch?) -> Bool {
  is_first = every watch in roster.watches {
    if watch.robot == robot and watch.scout != scout and not watch.is_missed {
      found is some(first) and first.number <= watch.number
    }
  }

  is_first
    and if found is some(first) {
      roster.watches.has(first)
        and first.robot == robot
        and first.scout != scout
        and not first.is_missed
    }
}

// The board's three warnings, from the roster to the robots that each one lists.
pub proof fn warnings_name_the_right_robots(roster: Roster, targets: Targets, robot: Str) {
  spec coverages = targets.coverages(roster)
  spec target = targets.of(robot)
  spec made = observations_made(roster, robot)
  spec most = made + matches_left(roster, robot)
  claim unreachable(coverages).any(it => it.robot == robot)
    == (roster.is_rival(robot) and most < target)
  claim running_out(coverages).any(it => it.robot == robot)
    == (roster.is_rival(robot) and made < target <= most <= target + 1)
  claim if lone_opinions(roster, coverages) returns listed {
    listed.any(it => it.coverage.robot == robot)
      == (roster.is_rival(robot) and rests_on_one_scout(roster, robot))
  }
}

// The scout who is named is the one who saw the robot, and a second opinion that's promised is
// still to come.
pub proof fn a_lone_opinion_is_told_truly(roster: Roster, targets: Targets) {
  claim every it in lone_opinions(roster, targets.coverages(roster)) {
    is_sole_observer(roster, it.coverage.observers[0], it.coverage.robot)
      and if it.second is some(second) { second.number > roster.played_through }
  }

  prove every it in lone_opinions(roster, targets.coverages(roster)) {
    is_sole_observer(roster, it.coverage.observers[0], it.coverage.robot)
  }

  prove every it in lone_opinions(roster, targets.coverages(roster)) {
    if it.second is some(second) { not is_observer(roster, second.scout, it.coverage.robot) }
  }
}

// The observations made of rivals, newest match first, which are the ones to be rated.
pub fn rival_observations(roster: Roster) -> List<Watch> {
  claim is_permutation(result, roster.watches.filter(watch => {
    watch.number <= roster.played_through and not watch.is_missed and roster.is_rival(watch.robot)
  }))

  claim every at in 1..result.size { result[at - 1].number >= result[at].number }

  roster.watches
    .filter(watch => roster.is_made(watch) and watch.robot != roster.crew.robot)
    .sorted_by(watch => (-watch.number, watch.scout))
}
