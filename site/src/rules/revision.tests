// Follows what the scouts saw through any run of changes, beside a plain list of it.
import json
import ./crew { Absence, ScoutId }
import ./fixtures { roster_of, schedule_of }

// With so few matches, robots and scouts, the steps often meet the same observation.
type Few = Size where it <= 2
type Spot { game: Few, letter: Few }

fn Spot.number(self) -> Int { @game + 1 }

fn Spot.robot(self) -> Text { "ABC"[@letter..@letter + 1] }

type Move =
  | reopen(Few)
  | clear
  | plan_afresh
  | withdraw(Spot)
  | leave(Few)
  | come_back
  | call_away(Few, Few)
  | set_team(Few)
  | revise_list(Few)

type Step =
  | ask(Move, agrees: Bool)
  | end_match
  | fill
  | choose(Spot, Few)
  | take_off(Spot)
  | mark(Spot)

const lists: List<List<Str>> = [["ABC", "ABC", "ABCU"], ["ABCU", "AC", "BC"], ["CB", "ABCU"]]
const wanted = Targets { usual: 3 }

fn Move.revision(self) -> Revision {
  match self {
    :reopen(game) => :reopen(game + 1)
    :clear => :clear_bookings
    :plan_afresh => :plan_afresh
    :withdraw(spot) => :withdraw_miss(spot.number(), spot.robot())
    :leave(scout) => :change_crew(:remove(scout))
    :come_back => :change_crew(:enlist(["Ana", "Ben", "Cal"]))
    :call_away(scout, game) =>
      :change_crew(:call_away(scout, Absence { duty: :repairs, first: game + 1, last: game + 1 }))
    :set_team(at) => :change_crew(:set_robot("UXA"[at..at + 1]))
    :revise_list(at) => :use_list(schedule_of(lists[at]))
  }
}

type Sight = (Int, Text, ScoutId)

fn sights(watches: [Watch]) -> List<Sight> { watches.map(it => (it.number, it.robot, it.scout)) }

fn counted(roster: Roster) -> List<Sight> { sights(roster.watches.filter(it => not it.is_missed)) }

// `ended` is the last match that has ever been ended.
data Memory { seen: Set<Sight> = Set(), ended: Int = 0 }

// All that counts in a played match was seen, and what no longer counts is forgotten.
fn Memory.follow(edit self, roster: Roster) {
  @seen = Set.of(counted(roster).filter(it => it.0 <= roster.played_through or @seen.has(it)))
  @ended = min(max(@ended, roster.played_through), roster.schedule.matches.size)
}

fn ask(edit roster: Roster, edit memory: Memory, move: Move, agrees: Bool) {
  before = copy roster
  var seen = copy memory.seen
  if move is :withdraw(spot) and spot.number() <= memory.ended {
    for it in sights(
      roster.watches.filter(it => it.is_missed and it.is_at(spot.number(), spot.robot()))
    ) {
      seen.add(it)
    }
  }

  asked = apply(edit roster, wanted, move.revision(), [])
  if asked is some(lost) {
    expect roster == before
    if not agrees { return }
    expect apply(edit roster, wanted, move.revision(), lost) is none
  }

  // A fresh plan that happens to book the same scout has still replaced what they saw.
  gone = sights(before.watches).filter(it => {
    is_replaced = move == :plan_afresh and it.0 > roster.played_through
    seen.has(it) and (is_replaced or not counted(roster).has(it))
  })

  expect sights(asked else []) == gone
  for it in gone { _ = seen.swap_remove(it) }
  memory.seen = seen
}

test "she's asked about just what was seen and would go, whatever came before" (steps: List<Step>) {
  var roster = roster_of(lists[0]), memory = Memory {}
  opening: List<Step> = [
    :fill,
    :mark(Spot { game: 0, letter: 0 }),
    :end_match,
    :end_match,
    :ask(:reopen(0), agrees: true),
  ]
  for step in opening + steps {
    match step {
      :ask(move, agrees) => ask(edit roster, edit memory, move, agrees)
      :end_match => if roster.upcoming().first() is some(game) { roster.play_through(game.number) }
      :fill => planner.fill_gaps(edit roster, wanted)
      :choose(spot, scout) => _ = roster.assign(spot.number(), spot.robot(), scout) catch _ {}
      :take_off(spot) => roster.unassign(spot.number(), spot.robot())
      :mark(spot) => roster.set_missed(spot.number(), spot.robot(), true)
    }

    memory.follow(roster)
    expect json.try_decode<Roster>(json.encode(roster)) == roster
  }
}
