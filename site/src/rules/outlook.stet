// How the whole day is going: the totals, and the robots that need the lead's attention.
import ./coverage { Coverage }
import ./roster { Roster, Watch }

// What has become of the observations that the targets ask for. Extra ones aren't counted, so that
// a robot that's seen often can't make up for one that isn't.
pub data Totals { wanted: Int, made: Int, booked: Int, unplanned: Int, out_of_reach: Int }

pub fn totals(coverages: [Coverage]) -> Totals {
  claim result.wanted == coverages.sum(it => it.target)
  claim result.made + result.booked + result.unplanned + result.out_of_reach == result.wanted

  var sum = Totals { wanted: 0, made: 0, booked: 0, unplanned: 0, out_of_reach: 0 }
  for it in coverages {
    sum.wanted += it.target
    sum.made += min(it.seen, it.target)
    sum.booked += min(it.planned, it.needed())
    sum.unplanned += it.unplanned()
    sum.out_of_reach += max(0, it.needed() - it.remaining)
  }

  sum
}

// Those that still lack scouts come first, and then those with no match to spare.
pub fn running_out(coverages: [Coverage]) -> List<Coverage> {
  claim is_permutation(result, coverages.filter(it => it.is_running_out()))

  found = coverages.filter(it => it.is_running_out())
  found.sorted_by(it => (it.unplanned() == 0, it.standing != :none_to_spare))
}

pub fn unreachable(coverages: [Coverage]) -> List<Coverage> {
  coverages.filter(it => it.standing == :unreachable)
}

// `second` is the first booking of a different scout, if there is one.
pub data LoneOpinion { coverage: Coverage, observer: Text, second: Watch? }

pub fn lone_opinions(roster: Roster, coverages: [Coverage]) -> List<LoneOpinion> {
  coverages.filter(it => it.has_one_opinion()).map(coverage => {
    observer = coverage.observers[0]
    others = roster.watches.filter(watch => {
      watch.robot == coverage.robot and watch.scout != observer and not watch.is_missed
    })

    LoneOpinion {
      coverage,
      observer: roster.name_of(observer),
      second: others.min_by(it => it.number),
    }
  })
}
