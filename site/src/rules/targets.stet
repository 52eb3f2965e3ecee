// How often the lead wants each rival seen.
import json { Json }
import ./coverage { Coverage, Target, coverage_of }
import ./roster { Roster }
import ./schedule { Robot }

// `own` has the robots that are wanted more or less often than the rest.
pub data Targets is Json { usual: Target = 4, own: Map<Robot, Target> = Map() }

pub fn Targets.of(self, robot: Str) -> Target { @own.get(robot) else @usual }

// A robot that's put back to the usual target follows that from then on.
pub fn Targets.set(edit self, robot: Str, target: Target) {
  claim @of(robot) == target

  if target == @usual { _ = @own.swap_remove(robot) } else { @own[robot] = target }
}

pub fn Targets.coverages(self, roster: Roster) -> List<Coverage> {
  // No rival is overlooked.
  claim every game in roster.schedule.matches {
    every robot in game.robots() {
      robot == roster.crew.robot or result.has(coverage_of(roster, robot, @of(robot)))
    }
  }

  roster.rivals().map(robot => coverage_of(roster, robot, @of(robot)))
}
