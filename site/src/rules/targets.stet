// How often the lead wants each rival seen.
import json { Json }
import ./coverage { Coverage, Target, coverage_of }
import ./lists { has_no_repeats }
import ./roster { Roster }
import ./schedule { Robot }

// `own` has the robots that are wanted more or less often than the rest.
pub data Targets is Json { usual: Target = 4, own: Map<Robot, Target> = Map() }

pub fn Targets.of(self, robot: Str) -> Target {
  claim if @own.has(robot) { @own.get(robot) == result } else { result == @usual }

  @own.get(robot) else @usual
}

// A robot that's put back to the usual target follows that from then on.
pub fn Targets.set(edit self, robot: Str, target: Target) {
  claim @of(robot) == target and @own.has(robot) == (target != @usual)
  claim @usual == old @usual
  claim every other: Robot { other == robot or @own.get(other) == (old @own).get(other) }

  if target == @usual { _ = @own.swap_remove(robot) } else { @own[robot] = target }
}

pub fn Targets.coverages(self, roster: Roster) -> List<Coverage> {
  // No rival is overlooked.
  claim every robot: Robot {
    if roster.is_rival(robot) { result.has(coverage_of(roster, robot, @of(robot))) }
  }

  // Nor is any counted twice, and nothing else is counted.
  claim has_no_repeats(result.map(it => it.robot))
  claim every it in result {
    roster.is_rival(it.robot) and it == coverage_of(roster, it.robot, @of(it.robot))
  }

  roster.rivals().map(robot => coverage_of(roster, robot, @of(robot)))
}
