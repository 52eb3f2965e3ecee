// Follows the lead's misses through any run of changes, beside a plain list of them.
import json
import ./coverage { look_at }
import ./crew { Absence, ScoutId }
import ./fixtures { Few, Spot, lists, roster_of, schedule_of }
import ./handover { Handover }
import ./planner { fill_gaps }
import ./roster { Roster, Watch }
import ./targets { Targets }

type Step =
  | mark(Spot)
  | withdraw(Spot)
  | take_off(Spot)
  | choose(Spot, Few)
  | hand_over(Few, Few)
  | fill(Few)
  | clear
  | play_through(Few)
  | reopen(Few)
  | call_away(Few, Few)
  | set_duties(Few, drives: Bool, repairs: Bool, has_left: Bool)
  | set_team(Few)
  | revise_list(Few)

fn take_step(edit roster: Roster, step: Step) {
  match step {
    :mark(spot) => roster.set_missed(spot.number(), spot.robot(), true)
    :withdraw(spot) => roster.set_missed(spot.number(), spot.robot(), false)
    :take_off(spot) => roster.unassign(spot.number(), spot.robot())
    :choose(spot, scout) => _ = roster.assign(spot.number(), spot.robot(), scout) catch _ {}
    :hand_over(from, to) => _ = roster.hand_over(Handover { from, to, first: 1, last: 3 })
    :fill(extra) => fill_gaps(edit roster, Targets { usual: extra + 1 })
    :clear => roster.clear_bookings()
    :play_through(game) => roster.play_through(game + 1)
    :reopen(game) => roster.reopen(game + 1)
    :call_away(scout, game) => roster.change_crew(crew => {
      crew.scouts[scout].absences.push(Absence { duty: :repairs, first: game + 1, last: game + 1 })
    })
    :set_duties(scout, drives, repairs, has_left) => roster.change_crew(crew => {
      edit it = crew.scouts[scout]
      (it.drives, it.repairs, it.has_left) = (drives, repairs, has_left)
    })
    :set_team(at) => roster.change_crew(crew => crew.robot = "UXA"[at..at + 1])
    :revise_list(at) => roster.set_schedule(schedule_of(lists[at]))
  }
}

// The only ways for a miss to go. `roster` is as the step left it.
fn is_ended_by(miss: Watch, step: Step, roster: Roster) -> Bool {
  if not roster.schedule.is_playing(miss.robot, miss.number) { return true }
  if miss.robot == roster.crew.robot and not roster.is_played(miss.number) { return true }
  match step {
    :withdraw(spot) | :take_off(spot) => miss.is_at(spot.number(), spot.robot())
    :choose(spot, scout) => miss.number == spot.number()
      and roster.refusal(Watch { number: spot.number(), robot: spot.robot(), scout }) is none
      and (miss.robot == spot.robot()) != (miss.scout == scout)
    else => false
  }
}

test "a miss goes only when the lead changes it, or its robot is ruled out" (
  marked: List<Spot>,
  steps: List<Step>,
) {
  var roster = roster_of(lists[0]), misses = List<Watch>()
  fill_gaps(edit roster, Targets { usual: 3 })
  for step in marked.map(spot => Step.mark(spot)) + steps {
    if step is :mark(spot) and roster.watch_on(spot.number(), spot.robot()) is some(watch) {
      if not watch.is_missed {
        misses.push(Watch { ..watch, is_missed: true, was_made: false })
      }
    }

    take_step(edit roster, step)
    misses.retain(miss => not is_ended_by(miss, step, roster))

    expect roster.watches.count(watch => watch.is_missed) == misses.size
    for miss in misses {
      expect look_at(roster, miss.number, miss.robot) == :missed
      expect roster.watch_by(miss.number, miss.scout) == miss
    }

    for watch in roster.watches {
      if watch.is_missed or roster.is_played(watch.number) { continue }
      expect roster.crew.duty(roster.schedule, watch.scout, watch.number) is none
    }
  }

  expect json.try_decode<Roster>(json.encode(roster)) == roster
}
