// Shares out slots among the robots that want them. The planner uses this twice: first a slot is a
// match, with room for as many robots as it has free scouts, and then it's a scout, with room for
// one. Robots and slots are just positions here. This is a maximum flow, found a unit at a time.
import ./lists { has_no_repeats }

// A robot that `has` some already, and could be given one more in each slot of `options`.
pub data Want { has: Size, target: Size, options: List<Size> }

type Allotment { room: List<Size>, chosen: List<List<Size>> }

// Returns the robots that each slot gets.
pub fn allot(wants: [Want], room: [Size]) -> List<List<Size>> {
  claim is_allowed(result, wants, room)
  claim every robot, want in wants { slots_of(result, robot) <= max(0, want.target - want.has) }

  var allotment = Allotment { room, chosen: List.filled(room.size, List<Size>()) }
  var counts = wants.map(want => want.has)

  // Going a level at a time means that a shortage falls on the robots that have most.
  for level in 0..(wants.map(want => want.target).max() else 0) {
    invariant allotment.room == room and is_allowed(allotment.chosen, wants, room)
    invariant is_tally(counts, allotment.chosen, wants)

    for robot, want in wants {
      if counts[robot] != level or level >= want.target { continue }
      var tried = Set<Size>()
      if allotment.place(wants, robot, edit tried) { counts[robot] += 1 }
    }
  }

  allotment.chosen
}

fn Allotment.spare(self, slot: Size) -> Int { @room[slot] - @chosen[slot].size }

// Gives a robot one more slot. If all of its slots are full, others are moved to make room.
fn Allotment.place(edit self, wants: [Want], robot: Size, edit tried: Set<Size>) -> Bool {
  proved require is_allowed(@chosen, wants, @room)
  proved require every slot in tried { slot < @room.size and @chosen[slot].size == @room[slot] }
  claim @room == old @room and is_allowed(@chosen, wants, @room)
  claim result or @chosen == old @chosen
  claim every other: Size {
    slots_of(@chosen, other) == slots_of(old @chosen, other) + Int(result and other == robot)
  }

  // A slot is only tried when it's full, and the search never comes back to it.
  claim every slot in tried { slot < @room.size and @chosen[slot].size == @room[slot] }
  claim every slot in old tried { tried.has(slot) and @chosen[slot] == (old @chosen)[slot] }

  options = wants[robot].options.filter(slot => not @chosen[slot].has(robot))

  // The last option is kept in reserve, so that a miss can be made up. Taking the emptiest of the
  // others spreads the work over the day.
  last = wants[robot].options.last()
  with_room = options.filter(slot => @spare(slot) > 0)
  if with_room.min_by(slot => (last == slot, -@spare(slot))) is some(slot) {
    @chosen[slot].push(robot)
    return true
  }

  for slot in options {
    invariant @chosen == old @chosen and @room == old @room
    invariant every full in tried { full < @room.size and @chosen[full].size == @room[full] }
    invariant every full in old tried { tried.has(full) }

    if tried.has(slot) { continue }
    tried.add(slot)
    for seat, other in copy @chosen[slot] {
      invariant @chosen == old @chosen and @room == old @room and tried.has(slot)
      invariant every full in tried { full < @room.size and @chosen[full].size == @room[full] }
      invariant every full in old tried { tried.has(full) }

      if @place(wants, other, edit tried) {
        @chosen[slot][seat] = robot
        return true
      }
    }
  }

  false
}

// No slot has more robots than its room, or one that can't use it.
pub spec fn is_allowed(chosen: [List<Size>], wants: [Want], room: [Size]) -> Bool {
  chosen.size == room.size and every slot, robots in chosen {
    robots.size <= room[slot]
      and has_no_repeats(robots)
      and every robot in robots { robot < wants.size and wants[robot].options.has(slot) }
  }
}

pub spec fn slots_of(chosen: [List<Size>], robot: Int) -> Int {
  chosen.count(robots => robots.has(robot))
}

spec fn is_tally(counts: [Size], chosen: [List<Size>], wants: [Want]) -> Bool {
  counts.size == wants.size and every robot, want in wants {
    counts[robot] == want.has + slots_of(chosen, robot)
      and counts[robot] <= max(want.has, want.target)
  }
}
