// What the lead needs to know about each scout when she picks one for a robot.
import ./crew { Duty, ScoutId }
import ./roster { Roster, Watch }
import ./schedule { Robot }

pub data Candidate {
  key id: ScoutId,
  name: Text,
  duty: Duty?,
  // The robot that they have in this match already.
  watching: Robot?,
  // How many of this robot's other matches they've seen or are booked for.
  other_looks: Size,
}

// The best choices come first. Duties don't bind a match that's been played, where the lead is
// only recording what happened.
pub fn candidates(roster: Roster, number: Int, robot: Str) -> List<Candidate> {
  claim is_permutation(result.map(it => it.id), roster.crew.present())

  // The menu offers a scout for a rival exactly when the roster would take them.
  claim if roster.schedule.is_playing(robot, number) and robot != roster.crew.robot {
    every it in result {
      (it.duty is none) == (roster.refusal(Watch { number, robot, scout: it.id }) is none)
    }
  }

  found = roster.crew.present().map(id => Candidate {
    id,
    name: roster.name_of(id),
    duty: if roster.is_played(number) {
      none
    } else {
      roster.crew.duty(roster.schedule, id, number)
    },
    watching: roster.watch_by(number, id)?.robot,
    other_looks: roster.watches.count(watch => {
      watch.scout == id and watch.robot == robot and watch.number != number and not watch.is_missed
    }),
  })

  found.sorted_by(it => (it.duty is not none, it.is_on_other_than(robot), it.other_looks))
}

fn Candidate.is_on_other_than(self, robot: Str) -> Bool {
  @watching is some(other) and other != robot
}

pub fn Candidate.hint(self, robot: Str) -> Text {
  if @duty is some(duty) { return duty.label }
  if @watching is some(other) and other != robot { return "Leaves {other}" }
  if @other_looks == 0 {
    "Fresh eyes"
  } else {
    "Has {@other_looks.with_noun("other look", "other looks")}"
  }
}

// The scouts who are needed elsewhere during a match, under each duty.
pub fn on_duty(roster: Roster, number: Int) -> List<(Duty, List<Text>)> {
  Duty.all.filter_map(duty => {
    ids = roster.crew.present().filter(id => roster.crew.duty(roster.schedule, id, number) == duty)
    if ids.is_empty() { none } else { (duty, ids.map(id => roster.name_of(id))) }
  })
}
