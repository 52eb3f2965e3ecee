// Who watches which robot in which match. Other files can change a Roster only by the functions
// here, each of which is proved to keep its claims.
import json { Json }
import ./crew { Crew, ScoutId }
import ./handover { Handover, Obstacle, Outcome }
import ./lists { has_no_repeats }
import ./report { Report, ReportChange }
import ./schedule { Match, Robot, Schedule }

// An assignment: one scout's job in the match with this number.
pub data Watch {
  number: Int,
  robot: Robot,
  scout: ScoutId,
  is_missed: Bool = false,
  // In a reopened match, this tells an observation that was made from what has been booked since.
  was_made: Bool = false,
  report: Report = Report {},
}

// Saved days and backups have the field under its first name.
pub Watch is Json { was_made as "was_seen" }

// What a watch counts as. It's booked while its match is open, and made once that's played. One
// that was missed is neither, in any match.
pub type Status = booked | made | missed

pub fn Watch.is_at(self, number: Int, robot: Str) -> Bool { @number == number and @robot == robot }

// Which match, robot and scout a watch is for, whatever has become of it.
pub type WatchId = (Int, Robot, ScoutId)

pub fn Watch.id(self) -> WatchId { (@number, @robot, @scout) }

pub fn Watch.has_report(self) -> Bool { @report.rating is not none or not @report.note.is_empty() }

pub type Refusal = not_playing | own_robot | unknown_scout | on_duty

pub type Roster {
  pub readonly schedule: Schedule = Schedule {},
  pub readonly crew: Crew = Crew {},
  // Every match up to this number has been played, and none after it.
  pub readonly played_through: Int = 0,
  // Those that aren't played, up to this number, were ended once and have been reopened.
  pub readonly reopened_through: Int = 0,
  pub readonly watches: List<Watch> = [],
}
  // In any one match, a scout watches at most one robot, and a robot has at most one scout.
  // allow(slow-guard): a tournament has some hundreds of watches.
  claim every later, b in @watches {
    every earlier, a in @watches {
      earlier >= later or a.number != b.number or (a.scout != b.scout and a.robot != b.robot)
    }
  }
  // A scout only watches a robot that's playing in that match.
  claim every watch in @watches { @schedule.is_playing(watch.robot, watch.number) }
  claim every watch in @watches { watch.scout < @crew.scouts.size }
  // Nobody is booked while they're needed elsewhere, or to watch the team's own robot. What's past
  // or missed is a record of what happened, so a later change of duties leaves it alone.
  claim every watch in @watches {
    watch.number <= @played_through
      or (watch.robot != @crew.robot
        and (watch.is_missed or @crew.duty(@schedule, watch.scout, watch.number) is none))
  }
  // A mere booking has no report, and nor has a miss that would be one if it were withdrawn.
  claim every watch in @watches {
    not watch.has_report()
      or watch.number <= @played_through
      or (watch.number <= @reopened_through and (watch.was_made or watch.is_missed))
  }
  // A report never passes to another scout, robot or match, and only the lead writes one.
  claim every method except [change_report] {
    every watch in @watches { not watch.has_report() or has_report_of(watch, old self) }
  }
  // Only the lead's own corrections take a miss back or alter it, and each says which watches it
  // touches.
  claim every method except [assign, unassign, set_missed, change_report] {
    keeps_misses(old self, self)
  }
  // No other change ends a match, which would count its bookings as observations.
  claim every method except [play_through] { @played_through <= old @played_through }
  // A scout who leaves stays in the crew's list, so a watch never loses its scout. This covers each
  // change that the page passes to `change_crew`.
  claim every method { @crew.scouts.size >= old @crew.scouts.size }

// Whether the roster has this watch's report, for the same scout, robot and match.
pub spec fn has_report_of(watch: Watch, roster: Roster) -> Bool {
  any kept in roster.watches {
    (kept.number, kept.robot, kept.scout) == (watch.number, watch.robot, watch.scout)
      and kept.report == watch.report
  }
}

spec fn keeps_misses(was: Roster, now: Roster) -> Bool {
  every watch in was.watches {
    not watch.is_missed or now.watches.has(watch) or is_ruled_out(watch, now)
  }
}

spec fn is_ruled_out(watch: Watch, roster: Roster) -> Bool {
  not roster.schedule.is_playing(watch.robot, watch.number)
    or (watch.robot == roster.crew.robot and watch.number > roster.played_through)
}

// A change to what the watches depend on adds none, alters none, and drops only those that have to
// go.
spec fn keeps_what_fits(was: Roster, now: Roster) -> Bool {
  now.watches == was.watches.filter(watch => fits(watch, now))
}

// Reopening does the same, but also marks the observations made in the matches that it reopens.
spec fn remembers_what_fits(was: Roster, now: Roster) -> Bool {
  now.watches == was.watches.filter(watch => fits(watch, now)).map(watch => {
    is_reopened = now.played_through < watch.number <= was.played_through
    if is_reopened and not watch.is_missed { Watch { ..watch, was_made: true } } else { watch }
  })
}

spec fn fits(watch: Watch, roster: Roster) -> Bool {
  is_booking = watch.number > roster.played_through and not watch.is_missed
  is_away = roster.crew.duty(roster.schedule, watch.scout, watch.number) is not none
  not is_ruled_out(watch, roster) and not (is_booking and is_away)
}

pub Roster is Json

pub fn Roster.new(take crew: Crew = Crew {}) -> Roster { Roster { crew } }

pub fn Roster.is_played(self, number: Int) -> Bool { number <= @played_through }

// Whether a match has been played, even if it's been reopened since.
pub fn Roster.has_been_ended(self, number: Int) -> Bool {
  number <= max(@played_through, @reopened_through)
}

pub fn Roster.status_of(self, watch: Watch) -> Status {
  if watch.is_missed { return :missed }
  if @is_played(watch.number) { :made } else { :booked }
}

pub fn Roster.is_made(self, watch: Watch) -> Bool { @status_of(watch) == :made }

pub fn Roster.is_booked(self, watch: Watch) -> Bool { @status_of(watch) == :booked }

// Whether a watch records what a scout saw, even if its match is reopened and it counts as booked.
pub fn Roster.is_or_was_made(self, watch: Watch) -> Bool {
  @is_made(watch) or (@is_booked(watch) and watch.was_made)
}

// An observation can be given a report, and one that's kept under a miss can still be changed.
pub fn Roster.can_report(self, watch: Watch) -> Bool {
  watch.has_report() or (@is_or_was_made(watch) and @has_been_ended(watch.number))
}

// The matches that are still to be played, starting with the one that's on the field.
pub fn Roster.upcoming(self) -> List<Match> {
  claim result == @schedule.matches.filter(game => game.number > @played_through)

  @schedule.matches.filter(game => not @is_played(game.number))
}

// The first match to come that has this number or a later one, or else the day's last.
pub fn Roster.nearest_upcoming(self, number: Int) -> Match? {
  claim (result is none) == @upcoming().is_empty()
  claim if result is some(game) { @upcoming().has(game) }

  upcoming = @upcoming()
  if upcoming.first_where(game => game.number >= number) is some(game) {
    game
  } else {
    upcoming.last()
  }
}

pub fn Roster.last_played(self) -> Match? {
  @schedule.matches.last_where(game => @is_played(game.number))
}

pub spec fn Roster.is_rival(self, robot: Str) -> Bool {
  @schedule.has(robot) and robot != @crew.robot
}

pub fn Roster.rivals(self) -> List<Robot> {
  claim every robot: Robot { result.has(robot) == @is_rival(robot) }
  claim has_no_repeats(result)

  @schedule.robots().filter(robot => robot != @crew.robot)
}

pub fn Roster.made_count(self) -> Size { @watches.count(watch => @is_made(watch)) }

pub data Load { made: Size, missed: Size, booked: Size }

pub fn Roster.load_of(self, scout: ScoutId) -> Load {
  claim result.made == @watches.count(
    watch => watch.scout == scout and watch.number <= @played_through and not watch.is_missed
  )
  claim result.missed == @watches.count(watch => watch.scout == scout and watch.is_missed)
  claim result.made + result.missed + result.booked == @watches.count(watch => watch.scout == scout)

  theirs = @watches.filter(watch => watch.scout == scout)
  Load {
    made: theirs.count(watch => @is_made(watch)),
    missed: theirs.count(watch => watch.is_missed),
    booked: theirs.count(watch => @is_booked(watch)),
  }
}

pub fn Roster.name_of(self, scout: ScoutId) -> Text { @crew.scouts[scout].name }

pub fn Roster.watch_on(self, number: Int, robot: Str) -> Watch? {
  @watches.first_where(watch => watch.is_at(number, robot))
}

pub fn Roster.watch_by(self, number: Int, scout: ScoutId) -> Watch? {
  @watches.first_where(watch => watch.number == number and watch.scout == scout)
}

// Returns why a watch can't be on the roster, or none if it can.
pub fn Roster.refusal(self, watch: Watch) -> Refusal? {
  claim (result is none) == (watch.scout < @crew.scouts.size and fits(watch, self))

  refusal_of(watch, @schedule, @crew, @played_through)
}

fn refusal_of(watch: Watch, schedule: Schedule, crew: Crew, played_through: Int) -> Refusal? {
  if not schedule.is_playing(watch.robot, watch.number) { return :not_playing }
  if watch.scout >= crew.scouts.size { return :unknown_scout }
  if watch.number <= played_through { return none }
  if watch.robot == crew.robot { return :own_robot }
  if watch.is_missed { return none }
  if crew.duty(schedule, watch.scout, watch.number) is not none { return :on_duty }
  none
}

// Puts a scout on a robot. They leave any other robot in that match, and take over from whoever
// had this one. If they have it already, nothing changes, so a miss stays a miss.
pub fn Roster.assign(edit self, number: Int, robot: Str, scout: ScoutId) {
  spec is_free = old (robot != @crew.robot and @crew.duty(@schedule, scout, number) is none)
  spec is_known = old (@schedule.is_playing(robot, number) and scout < @crew.scouts.size)
  claim succeeds == (is_known and (is_free or number <= @played_through))
  spec has_it_already = any watch in old @watches {
    watch.is_at(number, robot) and watch.scout == scout
  }

  claim if fails or has_it_already { identical(self, old self) }
  claim if succeeds and not has_it_already { @watches.has(Watch { number, robot, scout }) }
  claim every watch in old @watches {
    @watches.has(watch)
      or (watch.number == number and (watch.robot == robot or watch.scout == scout))
  }

  claim every watch in @watches {
    watch == Watch { number, robot, scout } or (old @watches).has(watch)
  }

  claim identical(self, Roster { ..old self, watches: @watches })

  added = Watch { number, robot, scout }
  if @refusal(added) is some(reason) { fail reason }
  if @watch_on(number, robot)?.scout == scout { return }
  @watches.retain(
    watch => watch.number != number or (watch.robot != robot and watch.scout != scout)
  )
  @watches.push(added)
}

pub fn Roster.unassign(edit self, number: Int, robot: Str) {
  claim @watches == (old @watches).filter(watch => watch.number != number or watch.robot != robot)
  claim identical(self, Roster { ..old self, watches: @watches })

  @watches.retain(watch => not watch.is_at(number, robot))
}

// Moves each booking that the second scout can take. The rest stay with the first, since dropping
// one, or putting it in another's place, would leave a robot unwatched.
pub fn Roster.hand_over(edit self, wanted: Handover) -> Outcome {
  claim identical(self, Roster { ..old self, watches: @watches })
  claim @watches.size == old @watches.size and every at, watch in old @watches {
    @watches[at]
      == if changes_hands(watch, old self, wanted) {
        Watch { ..watch, scout: wanted.to }
      } else {
        watch
      }
  }

  // The same robots are watched in the same matches.
  claim @watches.map(it => (it.number, it.robot, it.is_missed))
    == (old @watches).map(it => (it.number, it.robot, it.is_missed))

  // Nothing changes in another match or for another scout, and nor does any record of what
  // happened.
  claim every watch in old @watches {
    is_elsewhere = watch.number < wanted.first or watch.number > wanted.last
    is_record = watch.is_missed or (old self).is_or_was_made(watch) or watch.has_report()
    if is_elsewhere or is_record or watch.scout != wanted.from { @watches.has(watch) }
  }

  claim every watch in @watches { watch.scout == wanted.to or (old @watches).has(watch) }

  // The lead is told how many moved and how many stayed. If none moved, there's nothing to undo.
  claim result.moved == (old @watches).count(watch => changes_hands(watch, old self, wanted))
  claim result.moved + result.stayed.size
    == (old @watches).count(watch => is_asked_for(watch, old self, wanted))
  claim if result.moved == 0 { identical(self, old self) }

  offered = @watches.filter(watch => @is_offered(watch, wanted))
  outcome = Outcome {
    moved: offered.count(watch => @obstacle(watch, wanted.to) is none),
    stayed: offered.filter_map(watch => @obstacle(watch, wanted.to).map(it => (watch.number, it))),
  }

  @watches = @watches.map(watch => {
    can_move = @is_offered(watch, wanted) and @obstacle(watch, wanted.to) is none
    if can_move { Watch { ..watch, scout: wanted.to } } else { watch }
  })

  outcome
}

spec fn is_asked_for(watch: Watch, roster: Roster, wanted: Handover) -> Bool {
  is_booked = watch.number > roster.played_through and not watch.is_missed
  is_booked and watch.scout == wanted.from and wanted.first <= watch.number <= wanted.last
}

spec fn changes_hands(watch: Watch, roster: Roster, wanted: Handover) -> Bool {
  is_asked_for(watch, roster, wanted)
    and not watch.was_made
    and roster.crew.duty(roster.schedule, wanted.to, watch.number) is none
    and every other in roster.watches { other.number != watch.number or other.scout != wanted.to }
}

// Whether a watch counts as one of the first scout's bookings in a hand-over's matches.
fn Roster.is_offered(self, watch: Watch, wanted: Handover) -> Bool {
  watch.scout == wanted.from and wanted.first <= watch.number <= wanted.last and @is_booked(watch)
}

fn Roster.obstacle(self, watch: Watch, to: ScoutId) -> Obstacle? {
  if watch.was_made { return :was_made }
  if @crew.duty(@schedule, to, watch.number) is not none { return :away }
  if @watch_by(watch.number, to) is not none { return :has_robot }
  none
}

pub fn Roster.clear_bookings(edit self) {
  claim @watches
    == (old @watches).filter(watch => watch.number <= @played_through or watch.is_missed)
  claim identical(self, Roster { ..old self, watches: @watches })

  @watches = @watches.filter(watch => not @is_booked(watch))
}

// Withdrawing a miss in a match to come would book its scout again. If they're needed elsewhere by
// now, the robot is left with no scout. In a reopened match, it says that they saw the robot.
pub fn Roster.set_missed(edit self, number: Int, robot: Str, is_missed: Bool) {
  spec is_away = any watch in old @watches {
    watch.is_at(number, robot) and (old @crew).duty(old @schedule, watch.scout, number) is not none
  }

  claim identical(self, Roster { ..old self, watches: @watches })
  claim if is_away and not is_missed and number > @played_through {
    @watches == (old @watches).filter(watch => not watch.is_at(number, robot))
  } else {
    @watches.size == old @watches.size and every at, watch in old @watches {
      @watches[at]
        == if watch.is_at(number, robot) and watch.is_missed != is_missed {
          Watch { ..watch, is_missed, was_made: not is_missed and number <= @reopened_through }
        } else {
          watch
        }
    }
  }

  at = @watches.find_where(watch => watch.is_at(number, robot)) else return
  if @watches[at].is_missed == is_missed { return }
  was_made = not is_missed and number <= @reopened_through
  corrected = Watch { ..@watches[at], is_missed, was_made }
  if @refusal(corrected) is not none { return @unassign(number, robot) }
  @watches[at] = corrected
}

// Returns false if this scout doesn't have that robot in that match, or can't report on it.
pub fn Roster.change_report(edit self, id: WatchId, change: ReportChange) -> Bool {
  claim result == any watch in old @watches {
    is_observed =
      watch.number <= @played_through or (watch.was_made and watch.number <= @reopened_through)
    (watch.number, watch.robot, watch.scout) == id
      and if watch.is_missed { watch.has_report() } else { is_observed }
  }

  claim identical(self, Roster { ..old self, watches: @watches })
  claim @watches.size == old @watches.size and every at, watch in old @watches {
    @watches[at]
      == if result and (watch.number, watch.robot, watch.scout) == id {
        Watch { ..watch, report: watch.report.changed_by(change) }
      } else {
        watch
      }
  }

  at = @watches.find_where(watch => watch.id() == id) else return false
  if not @can_report(@watches[at]) { return false }
  @watches[at].report = @watches[at].report.changed_by(change)
  true
}

// Ends every match up to this one. If it's over already, nothing changes.
pub fn Roster.play_through(edit self, number: Int) {
  claim @played_through == max(number, old @played_through)
  claim identical(self, Roster { ..old self, played_through: @played_through })
  claim every other: Int {
    @has_been_ended(other) == (other <= number or (old self).has_been_ended(other))
  }

  if not @is_played(number) { @played_through = number }
}

// Puts a played match back on the field, which reopens those after it too. One that's open, or
// isn't in the list, changes nothing.
pub fn Roster.reopen(edit self, number: Int) {
  spec is_over = number <= old @played_through
    and any game in old @schedule.matches { game.number == number }

  claim @schedule == old @schedule and @crew == old @crew
  claim if is_over {
    every game in @schedule.matches { @is_played(game.number) == (game.number < number) }
  } else {
    identical(self, old self)
  }

  claim remembers_what_fits(old self, self)
  claim every other: Int { @has_been_ended(other) == (old self).has_been_ended(other) }

  // Only a match that's reopened can lose anything.
  claim every watch in old @watches {
    number <= watch.number <= old @played_through or @watches.has(watch)
  }

  if not @is_played(number) or @schedule.get(number) is none { return }
  was_through = @played_through
  through: Int = @schedule.matches.last_where(game => game.number < number)?.number else 0
  fitting = @watches.filter(watch => refusal_of(watch, @schedule, @crew, through) is none)
  @played_through = through
  @reopened_through = max(@reopened_through, was_through)
  @watches = fitting.map(watch => {
    is_reopened = through < watch.number <= was_through
    if is_reopened and not watch.is_missed { Watch { ..watch, was_made: true } } else { watch }
  })
}

pub fn Roster.change_crew(edit self, change: fn(edit Crew)) {
  claim @crew == changed(old @crew, change)
  claim @schedule == old @schedule and @played_through == old @played_through
  claim @reopened_through == old @reopened_through
  claim keeps_what_fits(old self, self)

  // No change of duties can lose an observation in a match that's played.
  claim every watch in old @watches { watch.number > @played_through or @watches.has(watch) }

  // Nor can it hand observations to other scouts by reordering the list, which would change the
  // names in two places or more.
  claim every a, first in old @crew.scouts {
    every b, second in old @crew.scouts {
      a == b or @crew.scouts[a].name == first.name or @crew.scouts[b].name == second.name
    }
  }

  @refit(copy @schedule, changed(@crew, change))
}

fn changed(take crew: Crew, change: fn(edit Crew)) -> Crew {
  change(edit crew)
  crew
}

// A match that's added after the end of this list hasn't been played, however long the last was.
pub fn Roster.set_schedule(edit self, take schedule: Schedule) {
  claim takes_list(old self, self, schedule)

  // An observation goes only if the new list doesn't have its robot in that match.
  claim every watch in old @watches {
    if watch.number <= old @played_through and schedule.is_playing(watch.robot, watch.number) {
      @watches.has(watch) and watch.number <= @played_through
    }
  }

  last_number = schedule.matches.last()?.number else 0
  @refit(schedule, copy @crew)
  @played_through = min(@played_through, last_number)
  @reopened_through = min(@reopened_through, last_number)
}

spec fn takes_list(was: Roster, now: Roster, schedule: Schedule) -> Bool {
  now.schedule == schedule
    and now.crew == was.crew
    and now.played_through <= (schedule.matches.last()?.number else 0)
    and every game in schedule.matches { now.is_played(game.number) == was.is_played(game.number) }
    and every game in schedule.matches {
      now.has_been_ended(game.number) == was.has_been_ended(game.number)
    }
    and keeps_what_fits(was, now)
}

// What a new list would leave, for the lead to see before she uses it.
pub fn Roster.with_schedule(self, schedule: Schedule) -> Roster {
  claim takes_list(self, result, schedule)

  var after = copy self
  after.set_schedule(schedule)
  after
}

// Changes what the watches depend on, and drops just those that can no longer stand.
fn Roster.refit(edit self, take schedule: Schedule, take crew: Crew) {
  proved require crew.scouts.size >= @crew.scouts.size
  claim @schedule == schedule and @crew == crew and @played_through == old @played_through
  claim @reopened_through == old @reopened_through
  claim keeps_what_fits(old self, self)

  played_through = @played_through
  @watches.retain(watch => refusal_of(watch, schedule, crew, played_through) is none)
  @schedule = schedule
  @crew = crew
}
