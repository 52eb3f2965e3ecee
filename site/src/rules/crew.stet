// The school's own team: who scouts, and when each of them is needed somewhere else.
import json { Json }
import unicode
import ./lists { has_no_repeats }
import ./schedule { Schedule }

// A scout's position in the crew. Only Undo takes anyone out of that list, and so frees an id.
pub type ScoutId = Size

pub table Duty | label: Str {
  driving      | "Driving"
  queueing     | "Queueing"
  repairs      | "Repairs"
  judging      | "Judging"
  time_off     | "Break"
  gone         | "Left the roster"
}

// A duty that the lead has entered by hand, for the matches from `first` to `last`.
pub data Absence is Json { duty: Duty, first: Int, last: Int } where first <= last

pub data Scout is Json {
  name: Text,
  drives: Bool = false,
  repairs: Bool = false,
  absences: List<Absence> = [],
  has_left: Bool = false,
}

pub const max_margin = 9

// A number of matches before or after one of the team's own.
pub type Margin = Int where 0 <= it <= max_margin

pub data Crew is Json {
  // The team's own robot, which is empty until the lead has given it.
  robot: Text = "",
  scouts: List<Scout> = [],
  queue_margin: Margin = 2,
  repair_margin: Margin = 2,
}

// Returns what keeps a scout out of the stands during a match, or none if they're free to watch.
pub fn Crew.duty(self, schedule: Schedule, id: ScoutId, number: Int) -> Duty? {
  claim (result is none) == (id < @scouts.size and not @is_needed(schedule, @scouts[id], number))
  claim if result is some(duty) and @scouts.get(id) is some(scout) {
    @has_duty(schedule, scout, number, duty)
  }

  // Whatever else they have on, a driver is told to drive in the team's own match.
  claim if @scouts.get(id) is some(scout) and scout.drives and not scout.has_left {
    if schedule.is_playing(@robot, number) { result == :driving }
  }

  scout = @scouts.get(id) else return :gone
  if scout.has_left { return :gone }
  if scout.drives and schedule.is_playing(@robot, number) { return :driving }
  if scout.drives and @plays_soon(schedule, number) { return :queueing }
  if scout.repairs and @has_just_played(schedule, number) { return :repairs }
  scout.absences.first_where(away => away.first <= number <= away.last)?.duty
}

fn Crew.plays_soon(self, schedule: Schedule, number: Int) -> Bool {
  schedule.matches.any(
    game => game.number - @queue_margin <= number < game.number and game.has(@robot)
  )
}

fn Crew.has_just_played(self, schedule: Schedule, number: Int) -> Bool {
  schedule.matches.any(
    game => game.number < number <= game.number + @repair_margin and game.has(@robot)
  )
}

// Drivers are needed from the call to queue until their match ends, and the pit crew just after it.
spec fn Crew.is_needed(self, schedule: Schedule, scout: Scout, number: Int) -> Bool {
  is_with_robot = any ours in schedule.matches {
    ours.has(@robot)
      and ((scout.drives and 0 <= ours.number - number <= @queue_margin)
        or (scout.repairs and 1 <= number - ours.number <= @repair_margin))
  }

  scout.has_left
    or is_with_robot
    or any away in scout.absences { away.first <= number <= away.last }
}

// Whether it would be true to give this duty as the reason why a scout is needed.
spec fn Crew.has_duty(self, schedule: Schedule, scout: Scout, number: Int, duty: Duty) -> Bool {
  is_with_robot = any ours in schedule.matches {
    ours.has(@robot) and match duty {
      :driving => scout.drives and ours.number == number
      :queueing => scout.drives and 1 <= ours.number - number <= @queue_margin
      :repairs => scout.repairs and 1 <= number - ours.number <= @repair_margin
      else => false
    }
  }

  is_with_robot
    or (duty == :gone and scout.has_left)
    or any away in scout.absences { away.duty == duty and away.first <= number <= away.last }
}

// The scouts who are still on the roster.
pub fn Crew.present(self) -> List<ScoutId> {
  claim every id: ScoutId {
    result.has(id) == (id < @scouts.size and not @scouts[id].has_left)
  }

  claim has_no_repeats(result)

  var ids = List<ScoutId>()
  for id, scout in @scouts {
    if not scout.has_left { ids.push(id) }
  }

  ids
}

pub fn Crew.id_of(self, name: Str) -> ScoutId? {
  @scouts.find_where(scout => unicode.name_key(scout.name) == unicode.name_key(name))
}

pub fn Crew.can_be_called(self, id: ScoutId, name: Str) -> Bool {
  not name.is_empty() and (@id_of(name) else id) == id
}

// Adds a scout, and returns false if they're here already. Someone who comes back keeps their id,
// so that they never count as a second pair of eyes.
pub fn Crew.enlist(edit self, name: Str) -> Bool {
  claim match (old self).id_of(name) {
    some(id) => @scouts.size == old @scouts.size and not @scouts[id].has_left
    none => @scouts == old @scouts + [Scout { name }]
  }

  claim every id, scout in old @scouts {
    @scouts[id] == scout or @scouts[id] == Scout { ..scout, has_left: false }
  }

  if @id_of(name) is some(id) { return replace(edit @scouts[id].has_left, false) }
  @scouts.push(Scout { name })
  true
}

// A change to the crew is a value, so that it can wait while the lead is asked about it.
pub type CrewChange =
  | enlist(List<Text>)
  | rename(ScoutId, Text)
  | set_drives(ScoutId, Bool)
  | set_repairs(ScoutId, Bool)
  | call_away(ScoutId, Absence)
  | cancel_absence(ScoutId, Absence)
  | remove(ScoutId)
  | set_robot(Text)
  | set_queue_margin(Margin)
  | set_repair_margin(Margin)

pub fn CrewChange.scout(self) -> ScoutId? {
  match self {
    :rename(id, _) | :set_drives(id, _) | :set_repairs(id, _) | :remove(id) => id
    :call_away(id, _) | :cancel_absence(id, _) => id
    :enlist(_) | :set_robot(_) | :set_queue_margin(_) | :set_repair_margin(_) => none
  }
}

pub fn Crew.apply(edit self, change: CrewChange) {
  match change {
    :enlist(names) => for name in names { _ = @enlist(name) }
    :rename(id, name) => @scouts[id].name = name
    :set_drives(id, drives) => @scouts[id].drives = drives
    :set_repairs(id, repairs) => @scouts[id].repairs = repairs
    :call_away(id, absence) => if not @scouts[id].absences.has(absence) {
      @scouts[id].absences.push(absence)
    }
    :cancel_absence(id, absence) => @scouts[id].absences.retain(other => other != absence)
    :remove(id) => @scouts[id].has_left = true
    :set_robot(robot) => @robot = robot
    :set_queue_margin(margin) => @queue_margin = margin
    :set_repair_margin(margin) => @repair_margin = margin
  }
}
