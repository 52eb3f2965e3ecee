import ./crew { Crew, Scout }
import ./fixtures { Few, schedule_of }
import ./report { Rating }

// Each list is one scout's ratings of robot A, which has a match for each rating.
fn rated(scouts: [List<Rating>]) -> Roster {
  var roster =
    Roster(crew: Crew { scouts: List.filled_by(scouts.size, at => Scout { name: "{at}" }) })
  roster.set_schedule(schedule_of(List.filled(scouts.sum(it => it.size), "AB"[..])))
  roster.play_through(roster.schedule.matches.size)
  for scout, ratings in scouts {
    for rating in ratings {
      number = roster.watches.size + 1
      roster.assign(number, "A", scout)
      expect roster.change_report((number, "A", scout), :set_rating(rating))
    }
  }

  roster
}

fn scored(scouts: [List<Rating>]) -> Score { score_of(rated(scouts), "A") else panic("it's rated") }

test "every scout weighs the same, and halves are rounded up" {
  expect scored([[5, 5], [2]]).text() == "3.5"
  expect scored([[5, 4], [2]]).text() == "3.3"
  expect scored([[5, 4, 4]]).text() == "4.3"
  expect scored([[5, 5], [], [2]]).basis() == "2 scouts, 3 ratings"

  // As a float, 1.15 is a little less than that.
  expect scored([[1], [2, 2, 2, 1, 1, 1, 1, 1, 1, 1]]).text() == "1.2"
}

test "scores are compared exactly, and not as they're shown" {
  expect scored([[3, 3, 4]]).compare(scored([[5, 4], [2]])) == 1
  expect scored([[1, 1, 2], [4, 4, 3]]).compare(scored([[2, 3]])) == 0
}

test "scouts disagree if their averages are 2 apart, and one scout can't disagree with herself" {
  expect scored([[1, 5]]).mark() == :one_opinion
  expect scored([[2, 2, 3], [3], [4, 4, 5]]).mark() == :disagreement
  expect scored([[1, 4], [4, 4, 5]]).mark() is none
}

test "a score is exact even if its fraction outgrows an Int" {
  counts = [2, 3, 5, 7, 11, 13, 17, 19, 23, 29, 31, 37, 41, 43, 47, 53]
  even = counts.map(count => List<Rating>.filled(count, 3))
  expect scored(even).compare(scored([[3]])) == 0 and scored(even).text() == "3.0"
}

type Glance { scout: Few, rating: Rating, is_missed: Bool }
type Glances = List<Glance> where it.size <= 10

// Any count of up to 10 ratings divides this, so the model needs only whole numbers.
const whole = 2520

test "a score is that of a plain list of what counts" (glances: Glances, reopened: Few) {
  in_order = glances.sorted_by(it => it.scout)
  var roster = rated([0, 1, 2].map(scout => ratings_by(in_order, scout)))
  for at, it in in_order { roster.set_missed(at + 1, "A", it.is_missed) }
  played = in_order[..max(0, in_order.size - reopened)]
  roster.reopen(played.size + 1)
  roster.change_crew(crew => crew.apply(:remove(0)))

  averages = [0, 1, 2]
    .map(scout => ratings_by(played.filter(it => not it.is_missed), scout))
    .filter(ratings => not ratings.is_empty())
    .map(ratings => ratings.sum(it => it * whole) / ratings.size)
  found = score_of(roster, "A")
  expect (found is none) == averages.is_empty()
  score = found else return

  expect score.tenths() == (averages.sum() * 100 / (whole * averages.size) + 5) / 10
  expect score.averages.size == averages.size
  expect score.rating_count() == played.count(it => not it.is_missed)
  expect (score.mark() == :disagreement) == averages.any(a => averages.any(b => a - b >= 2 * whole))
}

fn ratings_by(glances: [Glance], scout: Int) -> List<Rating> {
  glances.filter(it => it.scout == scout).map(it => it.rating)
}
