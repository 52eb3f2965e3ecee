// What's asked of `Roster.hand_over`, and what the lead is told about how it went.
import ./crew { ScoutId }

// One scout's bookings are to go to another, in the matches from `first` to `last`.
pub data Handover { from: ScoutId, to: ScoutId, first: Int, last: Int }

// Why a booking stays where it is: the second scout is away or has a robot, or the match is
// reopened and the first scout has watched it.
pub type Obstacle = away | has_robot | was_made

// `stayed` has the match of each booking that couldn't move.
pub data Outcome { moved: Size, stayed: List<(Int, Obstacle)> }

// A notice has to fit a phone, and the first scout's card has the rest.
const max_named_matches = 5

pub fn Outcome.text(self, from: Str, to: Str) -> Text {
  moved = if @moved == 0 { "No bookings" } else { @moved.with_noun("booking", "bookings") }
  var text = "{moved} went from {from} to {to}."
  if not @stayed.is_empty() { text.add(" {@stayed.size} stayed with {from}.") }
  for obstacle in Obstacle.all {
    numbers = @stayed.filter(it => it.1 == obstacle).map(it => it.0).sorted()
    if numbers.is_empty() { continue }
    reason = match obstacle {
      :away => "{to} is away in"
      :has_robot => "{to} already has a robot in"
      :was_made => "{from} has already watched"
    }

    text.add(" {reason} {named(numbers)}.")
  }

  text
}

fn named(numbers: [Int]) -> Text {
  shown = min(numbers.size, max_named_matches)
  names = numbers[..shown].map(number => "Q{number}").join(", ")
  if shown == numbers.size { names } else { "{names} and {numbers.size - shown} more" }
}
