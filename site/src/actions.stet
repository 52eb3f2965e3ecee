// The changes that several screens can make, with what the lead is told about them.
import widgets/toasts
import ./rules/crew { ScoutId }
import ./state

pub fn assign(number: Int, robot: Str, scout: ScoutId) {
  // The page offers only what's allowed, so a refusal means that another tab got in first.
  state.change(it => it.roster.assign(number, robot, scout)) catch _ {
    toasts.show("That scout can't watch {robot} in match {number} any more.", kind: :warning)
  }
}

pub fn unassign(number: Int, robot: Str) { state.change(it => it.roster.unassign(number, robot)) }

pub fn set_missed(number: Int, robot: Str, is_missed: Bool) {
  state.change(it => it.roster.set_missed(number, robot, is_missed))
}
