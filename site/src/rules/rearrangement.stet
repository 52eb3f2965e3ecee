// Rearranges a plan so that fewer rivals rest on one scout's opinion. As in allotment.stet, robots
// and matches are just positions here.
//
// The plan already does all that can be done for the targets, so merely taking a booking out never
// helps. What can help is to put in one or two, in place of any that are in their way.
import ./coverage { Target, max_target }
import ./crew { ScoutId }

pub data Booking { game: Size, robot: Size, scout: ScoutId }

// `eyes` has the scout of each of its looks, and `games` the matches where it's open to the
// planner.
pub data Rival { target: Target, eyes: List<ScoutId>, games: List<Size> }

// The robots and the scouts that a match leaves to the planner.
pub data Opening { robots: List<Size>, scouts: List<ScoutId> }

// Returns the bookings to make in place of `plan`, or none if no change to one or two of its own
// would help. The rivals and the openings are as they were before planning.
pub fn improve(rivals: [Rival], openings: [Opening], plan: [Booking]) -> List<Booking>? {
  var draft = Draft { rivals, openings, booked: List.filled(openings.size, List<Booking>()) }
  for booking in plan { draft.put(booking) }

  // One that has just a single chance of being seen can't have a second opinion.
  hopeful = rivals.map(it => it.eyes.size + it.games.size >= min(2, it.target))
  first_singles = draft.gain.singles
  loop {
    singles = draft.gain.singles
    for robot in 0..rivals.size {
      if hopeful[robot] { draft.help(robot) }
    }

    if draft.gain.singles == singles { break }
    while draft.tidy() {}
  }

  if draft.gain.singles == first_singles { none } else { draft.booked.flat_map(it => it) }
}

// What a draft's bookings add to the rivals' worth, and to the number with just one scout.
data Gain { worth: Int = 0, singles: Int = 0 }

fn Gain.beats(self, other: Gain) -> Bool { @worth >= other.worth and @singles < other.singles }

// Each look towards a target is worth one less than the last. So the plans that are worth most are
// just those that book as many as fit, and serve the robots seen least first.
fn Rival.worth(self) -> Int {
  looks = min(@eyes.size, @target)
  looks * max_target - looks * (looks - 1) / 2
}

fn Rival.is_single(self) -> Bool {
  @target >= 2 and @eyes.first() is some(first) and @eyes.all(scout => scout == first)
}

type Draft {
  rivals: List<Rival>,
  openings: List<Opening>,
  booked: List<List<Booking>>,
  gain: Gain = Gain {},
}

fn Draft.put(edit self, booking: Booking) {
  @booked[booking.game].push(booking)
  @change_eyes(booking.robot, eyes => eyes.push(booking.scout))
}

fn Draft.take_out(edit self, booking: Booking) {
  @booked[booking.game].retain(other => other.scout != booking.scout)
  @change_eyes(booking.robot, eyes => {
    _ = eyes.swap_remove(eyes.find(booking.scout) else panic("it was put in"))
  })
}

fn Draft.change_eyes(edit self, robot: Size, change: fn(edit List<ScoutId>)) {
  edit rival = @rivals[robot]
  (worth, was_single) = (rival.worth(), rival.is_single())
  change(edit rival.eyes)
  @gain.worth += rival.worth() - worth
  @gain.singles += Int(rival.is_single()) - Int(was_single)
}

// Looks for a better plan that gives this robot a new scout. If it has had none, that may take the
// only look from another, which then has no single opinion either.
fn Draft.help(edit self, robot: Size) {
  rival = copy @rivals[robot]
  if not rival.is_single() and not (rival.eyes.is_empty() and rival.target > 0) { return }
  options = @options_for(robot).filter(it => not rival.eyes.has(it.scout))
  if not @try_each(options, copy @gain, may_follow_up: false) {
    _ = @try_each(options, copy @gain, may_follow_up: true)
  }
}

// Keeps the first of these that beats a gain, alone or with a second booking. Returns false, with
// the draft as it was, if none does.
fn Draft.try_each(
  edit self,
  options: [Booking],
  to_beat: Gain,
  may_follow_up: Bool = false,
) -> Bool {
  for booking in options {
    displaced =
      @booked[booking.game].filter(it => it.robot == booking.robot or it.scout == booking.scout)
    for other in displaced { @take_out(other) }
    @put(booking)
    if @gain.beats(to_beat) { return true }
    if may_follow_up and @try_each(@follow_ups(booking, displaced), to_beat) { return true }
    @take_out(booking)
    for other in displaced { @put(other) }
  }

  false
}

// The bookings that share a match or a robot with a change. If it and any other made a better plan,
// one of the two would do so alone.
fn Draft.follow_ups(self, booking: Booking, displaced: [Booking]) -> List<Booking> {
  var options = @openings[booking.game].scouts.flat_map(scout => @options_at(booking.game, scout))
  others = displaced.map(it => it.robot).filter(robot => robot != booking.robot)
  for robot in others + [booking.robot] {
    options.append(@options_for(robot))
    for game in @rivals[robot].games {
      if @booked[game].first_where(it => it.robot == robot) is some(held) {
        options.append(@options_at(game, held.scout))
      }
    }
  }

  options
}

// The earlier matches come first, so that a robot's last stays in reserve where it can.
fn Draft.options_for(self, robot: Size) -> List<Booking> {
  @rivals[robot].games.flat_map(game => @openings[game].scouts.map(scout => Booking {
    game,
    robot,
    scout,
  }))
}

fn Draft.options_at(self, game: Size, scout: ScoutId) -> List<Booking> {
  @openings[game].robots.map(robot => Booking { game, robot, scout })
}

// A change can leave a booking beyond a target that's no longer needed, or free a scout who is new
// to a robot that has another again. Mends those, and returns whether it found any.
fn Draft.tidy(edit self) -> Bool {
  var has_changed = false
  for booking in @booked.flat_map(it => it) {
    before = copy @gain
    @take_out(booking)
    if @gain.worth == before.worth and @gain.singles <= before.singles {
      has_changed = true
    } else if @fresh_eyes_for(booking) is some(scout) {
      @put(Booking { ..booking, scout })
      has_changed = true
    } else {
      @put(booking)
    }
  }

  has_changed
}

// A free scout who is new to the robot of a booking that's been taken out, if its own wasn't.
fn Draft.fresh_eyes_for(self, booking: Booking) -> ScoutId? {
  eyes = @rivals[booking.robot].eyes
  if not eyes.has(booking.scout) { return none }
  @openings[booking.game].scouts.first_where(scout => {
    not eyes.has(scout) and @booked[booking.game].all(it => it.scout != scout)
  })
}
