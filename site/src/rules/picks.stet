// The lead's shortlist and marks. They outlast a robot's being a rival, in case it returns.
import json { Json }
import ./schedule { Robot }

// The parts of the pick list, in their order.
pub table Group | label: Str {
  shortlisted   | "Shortlist"
  other         | "By score"
  do_not_pick   | "Do not pick"
}

pub type Picks {
  pub readonly shortlist: List<Robot> = [],
  pub readonly do_not_pick: List<Robot> = [],
  pub readonly taken: List<Robot> = [],
}
  // No robot is shortlisted twice. This is spelled out, so that it's tested as a backup is read.
  // allow(slow-guard): a tournament has some dozens of robots.
  claim every later, b in @shortlist {
    every earlier, a in @shortlist { earlier >= later or a != b }
  }
  // allow(slow-guard): a tournament has some dozens of robots.
  claim every robot in @shortlist { not @do_not_pick.has(robot) }

pub Picks is Json

pub fn Picks.new() -> Picks { Picks {} }

pub fn Picks.group_of(self, robot: Str) -> Group {
  claim (result == :shortlisted) == @shortlist.has(robot)
  claim (result == :do_not_pick) == @do_not_pick.has(robot)

  if @shortlist.has(robot) { return :shortlisted }
  if @do_not_pick.has(robot) { :do_not_pick } else { :other }
}

// A robot leaves the group that it was in, and joins the shortlist at its end.
pub fn Picks.set_group(edit self, robot: Robot, group: Group) {
  claim @group_of(robot) == group and @taken == old @taken
  claim every other: Robot {
    other == robot or @group_of(other) == (old self).group_of(other)
  }

  claim if group != :shortlisted { @shortlist == (old @shortlist).filter(it => it != robot) }
  claim if group == :shortlisted {
    @shortlist == old @shortlist or @shortlist == old @shortlist + [robot]
  }

  if @group_of(robot) == group { return }
  @shortlist.retain(it => it != robot)
  @do_not_pick.retain(it => it != robot)
  if group == :shortlisted { @shortlist.push(robot) }
  if group == :do_not_pick { @do_not_pick.push(robot) }
}

// Puts a shortlisted robot just ahead of `next`, or last if there's no such robot to follow it.
pub fn Picks.move(edit self, robot: Robot, next: Robot?) {
  claim identical(self, Picks { ..old self, shortlist: @shortlist })
  claim @shortlist.has(robot) == (old @shortlist).has(robot)
  claim @shortlist.filter(it => it != robot) == (old @shortlist).filter(it => it != robot)

  if not @shortlist.has(robot) { return }
  @shortlist.retain(it => it != robot)
  @shortlist.insert(@shortlist.find_where(it => next == it) else @shortlist.size, robot)
}

pub fn Picks.set_taken(edit self, robot: Robot, is_taken: Bool) {
  claim identical(self, Picks { ..old self, taken: @taken })
  claim every other: Robot {
    @taken.has(other) == if other == robot { is_taken } else { (old @taken).has(other) }
  }

  if @taken.has(robot) == is_taken { return }
  if is_taken { @taken.push(robot) } else { @taken.retain(it => it != robot) }
}
