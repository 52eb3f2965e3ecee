// Follows what the scouts saw and thought through any run of changes, beside a plain list of it.
import json
import ./crew { Absence, ScoutId }
import ./fixtures { Few, Spot, lists, roster_of, schedule_of }
import ./handover { Handover }
import ./report { Rating }

type Move =
  | reopen(Few)
  | clear
  | plan_afresh
  | withdraw(Spot)
  | leave(Few)
  | come_back
  | call_away(Few, Few)
  | set_team(Few)
  | revise_list(Few)
  | choose(Spot, Few)
  | take_off(Spot)

type Step =
  | ask(Move, agrees: Bool)
  | end_match
  | fill
  | mark(Spot)
  | rate(Spot, Rating?)
  | hand_over(Few, Few)

const wanted = Targets { usual: 3 }

fn Move.revision(self) -> Revision {
  match self {
    :reopen(game) => :reopen(game + 1)
    :clear => :clear_bookings
    :plan_afresh => :plan_afresh
    :withdraw(spot) => :withdraw_miss(spot.number(), spot.robot())
    :leave(scout) => :change_crew(:remove(scout))
    :come_back => :change_crew(:enlist(["Ana", "Ben", "Cal"]))
    :call_away(scout, game) =>
      :change_crew(:call_away(scout, Absence { duty: :repairs, first: game + 1, last: game + 1 }))
    :set_team(at) => :change_crew(:set_robot("UXA"[at..at + 1]))
    :revise_list(at) => :use_list(schedule_of(lists[at]))
    :choose(spot, scout) => :assign(spot.number(), spot.robot(), scout)
    :take_off(spot) => :unassign(spot.number(), spot.robot())
  }
}

type Sight = (Int, Text, ScoutId)

fn sights(watches: [Watch]) -> List<Sight> { watches.map(it => (it.number, it.robot, it.scout)) }

fn counted(roster: Roster) -> List<Sight> { sights(roster.watches.filter(it => not it.is_missed)) }

// `ended` is the last match that has ever been ended.
data Memory { seen: Set<Sight> = Set(), ended: Int = 0, rated: Map<Sight, Rating> = Map() }

// All that counts in a played match was seen, and what no longer counts is forgotten.
fn Memory.follow(edit self, roster: Roster) {
  @seen = Set.of(counted(roster).filter(it => it.0 <= roster.played_through or @seen.has(it)))
  @ended = min(max(@ended, roster.played_through), roster.schedule.matches.size)
}

fn ask(edit roster: Roster, edit memory: Memory, move: Move, agrees: Bool) {
  before = copy roster
  var seen = copy memory.seen
  if move is :withdraw(spot) and spot.number() <= memory.ended {
    for it in sights(
      roster.watches.filter(it => it.is_missed and it.is_at(spot.number(), spot.robot()))
    ) {
      seen.add(it)
    }
  }

  var asked = Loss {}
  if apply(edit roster, wanted, move.revision(), Loss {}) is :would_lose(lost) {
    expect roster == before
    if not agrees { return }
    expect apply(edit roster, wanted, move.revision(), lost) is :applied(_)
    asked = lost
  }

  // A fresh plan that happens to book the same scout has still replaced what they saw.
  replaced = counted(before).filter(it => move == :plan_afresh and it.0 > roster.played_through)
  gone = sights(before.watches).filter(it => {
    seen.has(it) and (replaced.has(it) or not counted(roster).has(it))
  })

  unrated = sights(before.watches).filter(it => {
    memory.rated.has(it) and (replaced.has(it) or not sights(roster.watches).has(it))
  })

  is_by_hand = move is :choose(_, _) | :take_off(_)
  expect sights(asked.observations) == if is_by_hand { [] } else { gone }
  expect sights(asked.reports) == unrated
  for it in gone { _ = seen.swap_remove(it) }
  for it in unrated { _ = memory.rated.swap_remove(it) }
  memory.seen = seen
}

fn rate(edit roster: Roster, edit memory: Memory, spot: Spot, rating: Rating?) {
  sight = roster.watch_on(spot.number(), spot.robot())?.id() else return
  is_allowed = memory.seen.has(sight) or memory.rated.has(sight)
  expect roster.change_report(sight, :set_rating(rating)) == is_allowed
  if not is_allowed { return }
  if rating is some(given) {
    memory.rated[sight] = given
  } else {
    _ = memory.rated.swap_remove(sight)
  }
}

test "she's asked about just what was seen and would go, whatever came before" (steps: List<Step>) {
  var roster = roster_of(lists[0]), memory = Memory {}
  opening: List<Step> = [
    :fill,
    :mark(Spot { game: 0, letter: 0 }),
    :end_match,
    :end_match,
    :rate(Spot { game: 0, letter: 1 }, 2),
    :rate(Spot { game: 1, letter: 0 }, 3),
    :rate(Spot { game: 1, letter: 1 }, 4),
    :ask(:reopen(0), agrees: true),
  ]
  for step in opening + steps {
    match step {
      :ask(move, agrees) => ask(edit roster, edit memory, move, agrees)
      :end_match => if roster.upcoming().first() is some(game) { roster.play_through(game.number) }
      :fill => planner.fill_gaps(edit roster, wanted)
      :mark(spot) => roster.set_missed(spot.number(), spot.robot(), true)
      :rate(spot, rating) => rate(edit roster, edit memory, spot, rating)
      :hand_over(from, to) => {
        _ = roster.hand_over(Handover { from, to, first: 1, last: 3 })
        for it in memory.seen { expect counted(roster).has(it) }
      }
    }

    memory.follow(roster)
    expect roster.watches.all(it => it.report.rating == memory.rated.get(it.id()))
    expect roster.watches.count(it => it.has_report()) == memory.rated.size
    expect json.try_decode<Roster>(json.encode(roster)) == roster
  }
}
