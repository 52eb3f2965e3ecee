import ./crew { Absence }
import ./fixtures { ana, ben, cal, roster_of }

test "each robot gets different eyes, and the work is shared" {
  var roster = roster_of(["AB", "AB", "AB", "AB"])
  fill_gaps(edit roster, Targets { usual: 3 })
  for robot in ["A", "B"] { expect eyes_on(roster, robot).sorted() == [ana, ben, cal] }
}

test "a robot doesn't take the only scout who would be new to another" {
  // Ben has done least, so A would pick him. But Cal is driving, and B has had Ana already.
  var roster = roster_of(["AB", "ABU"])
  roster.assign(1, "A", cal)
  roster.assign(1, "B", ana)
  roster.play_through(1)
  fill_gaps(edit roster, Targets { usual: 2 })
  expect eyes_on(roster, "A") == [cal, ana] and eyes_on(roster, "B") == [ana, ben]
}

test "a robot's own target is used, and one of 0 leaves it alone" {
  var roster = roster_of(["AB", "AB", "CB"]), targets = Targets { usual: 1 }
  targets.own["A"] = 0
  targets.own["B"] = 3
  fill_gaps(edit roster, targets)
  expect targets.coverages(roster).map(it => it.booked) == [0, 3, 1]
}

test "a miss is made up for" {
  var roster = roster_of(["AB", "AB"])
  roster.assign(1, "A", ana)
  roster.play_through(1)
  roster.set_missed(1, "A", true)
  fill_gaps(edit roster, Targets { usual: 1 })
  expect look_at(roster, 2, "A") == :booked
}

test "a robot that met its target under one scout gets a second opinion" {
  var roster = roster_of(["AU", "AU", "AU", "AU"])
  roster.assign(1, "A", ana)
  roster.assign(2, "A", ana)
  roster.play_through(2)
  fill_gaps(edit roster, Targets { usual: 2 })
  expect eyes_on(roster, "A") == [ana, ana, ben]
}

type OneOfSix = Size where it <= 5

type Step =
  | assign(OneOfSix, OneOfSix, OneOfSix)
  | miss(OneOfSix, OneOfSix)
  | play_through(OneOfSix)
  | reopen(OneOfSix)
  | send_away(OneOfSix, OneOfSix)
  | fill(OneOfSix)

fn robot_at(at: OneOfSix) -> Text { "ABCDEU"[at..at + 1] }

test "filling only adds to what's to come, and leaves nothing for a second go" (steps: List<Step>) {
  var roster = roster_of(["ABCD", "EUAB", "CDEU", "ACEB", "DUAC", "BDEA"])
  for step in steps {
    match step {
      :assign(game, robot, scout) => _ = roster.assign(
        game + 1,
        robot_at(robot),
        scout % 3,
      ) catch _ {}
      :miss(game, robot) => roster.set_missed(game + 1, robot_at(robot), true)
      :play_through(game) => roster.play_through(game)
      :reopen(game) => roster.reopen(game + 1)
      :send_away(scout, game) => roster.change_crew(crew => {
        crew.scouts[scout % 3].absences.push(Absence {
          duty: :repairs,
          first: game,
          last: game + 1,
        })
      })
      :fill(usual) => {
        before = copy roster
        fill_gaps(edit roster, Targets { usual })
        expect roster.watches[..before.watches.size] == before.watches
        expect roster.watches[before.watches.size..].all(it => it.number > before.played_through)

        filled = copy roster
        fill_gaps(edit roster, Targets { usual })
        expect roster == filled
      }
    }
  }
}
