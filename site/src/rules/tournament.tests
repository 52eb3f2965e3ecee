import ./crew { Absence }
import ./fixtures { ana, ben, roster_of }

test "the next tournament has the scouts who stayed, without the last one's absences" {
  var roster = roster_of(["AB"])
  roster.change_crew(crew => {
    crew.scouts[ana].absences.push(Absence { duty: :judging, first: 1, last: 1 })
    crew.scouts[ben].has_left = true
  })

  next = Tournament { roster }.next()
  expect next.roster.crew.scouts == [Scout { name: "Ana" }, Scout { name: "Cal", drives: true }]
}
