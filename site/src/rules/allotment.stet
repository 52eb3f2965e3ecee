// Shares out slots among the robots that want them. The planner uses this twice: first a slot is a
// match, with room for as many robots as it has free scouts, and then it's a scout, with room for
// one. Robots and slots are just positions here. This is a maximum flow, found a unit at a time.

// A robot that `has` some already, and could be given one more in each slot of `options`.
pub data Want { has: Size, target: Size, options: List<Size> }

type Allotment { room: List<Size>, chosen: List<List<Size>> }

// Returns the robots that each slot gets.
pub fn allot(wants: [Want], room: [Size]) -> List<List<Size>> {
  var allotment = Allotment { room, chosen: List.filled(room.size, List<Size>()) }
  var counts = wants.map(want => want.has)

  // Going a level at a time means that a shortage falls on the robots that have most.
  for level in 0..(wants.map(want => want.target).max() else 0) {
    for robot, want in wants {
      if counts[robot] != level or level >= want.target { continue }
      var tried = Set<Size>()
      if allotment.place(wants, robot, edit tried) { counts[robot] += 1 }
    }
  }

  allotment.chosen
}

fn Allotment.spare(self, slot: Size) -> Int { @room[slot] - @chosen[slot].size }

// Gives a robot one more slot. If all of its slots are full, others are moved to make room.
fn Allotment.place(edit self, wants: [Want], robot: Size, edit tried: Set<Size>) -> Bool {
  options = wants[robot].options.filter(slot => not @chosen[slot].has(robot))

  // The last option is kept in reserve, so that a miss can be made up. Taking the emptiest of the
  // others spreads the work over the day.
  last = wants[robot].options.last()
  with_room = options.filter(slot => @spare(slot) > 0)
  if with_room.min_by(slot => (last == slot, -@spare(slot))) is some(slot) {
    @chosen[slot].push(robot)
    return true
  }

  for slot in options {
    if tried.has(slot) { continue }
    tried.add(slot)
    for seat, other in copy @chosen[slot] {
      if @place(wants, other, edit tried) {
        @chosen[slot][seat] = robot
        return true
      }
    }
  }

  false
}
