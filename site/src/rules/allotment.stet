// Shares out the free scouts of each match among the robots that need observations. A robot or a
// match is just a position here. This is a maximum flow, which is found one observation at a time.

// A robot that `has` some observations, made or planned, and could be given one in each of
// `options`.
pub data Want { has: Size, target: Size, options: List<Size> }

type Allotment { room: List<Size>, chosen: List<List<Size>> }

// Returns the robots to watch in each match, given the number of free scouts in each.
pub fn allot(wants: [Want], room: [Size]) -> List<List<Size>> {
  var allotment = Allotment { room, chosen: List.filled(room.size, List<Size>()) }
  var counts = wants.map(want => want.has)

  // Going a level at a time means that a shortage of scouts falls on the robots seen most.
  for level in 0..(wants.map(want => want.target).max() else 0) {
    for robot, want in wants {
      if counts[robot] != level or level >= want.target { continue }
      var tried = Set<Size>()
      if allotment.place(wants, robot, edit tried) { counts[robot] += 1 }
    }
  }

  allotment.chosen
}

fn Allotment.spare(self, game: Size) -> Int { @room[game] - @chosen[game].size }

// Gives a robot one more match. If all of its matches are full, others are moved to make room.
fn Allotment.place(edit self, wants: [Want], robot: Size, edit tried: Set<Size>) -> Bool {
  options = wants[robot].options.filter(game => not @chosen[game].has(robot))

  // A robot's last match is kept in reserve for a miss. The emptiest of the others spreads the
  // work.
  last = wants[robot].options.last()
  with_room = options.filter(game => @spare(game) > 0)
  if with_room.min_by(game => (last == game, -@spare(game))) is some(game) {
    @chosen[game].push(robot)
    return true
  }

  for game in options {
    if tried.has(game) { continue }
    tried.add(game)
    for seat, other in copy @chosen[game] {
      if @place(wants, other, edit tried) {
        @chosen[game][seat] = robot
        return true
      }
    }
  }

  false
}
