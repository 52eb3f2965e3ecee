// The changes that several screens can make, with what the lead is told about them.
import widgets/toasts
import ./asking
import ./rules/coverage { Target }
import ./rules/crew { CrewChange, ScoutId }
import ./rules/outlook
import ./rules/question
import ./rules/report { ReportChange }
import ./rules/revision { Attempt, Loss, Revision }
import ./rules/roster { WatchId }
import ./rules/schedule { Robot }
import ./rules/tournament { Tournament }
import ./state

pub action assign(number: Int, take robot: Robot, scout: ScoutId) {
  queue if running

  attempt = await carry_out(:assign(number, robot, scout))

  // The page offers only what's allowed, so a refusal means that another tab got in first.
  if attempt == :refused {
    toasts.show("That scout can't watch {robot} in match {number} any more.", kind: :warning)
  }
}

pub action unassign(number: Int, take robot: Robot) {
  queue if running

  _ = await carry_out(:unassign(number, robot))
}

pub fn set_missed(number: Int, robot: Str, is_missed: Bool) {
  if is_missed {
    change(it => it.roster.set_missed(number, robot, true))
  } else {
    withdraw_miss(number, robot)
  }
}

action withdraw_miss(number: Int, take robot: Robot) {
  queue if running

  announce_dropped(await carry_out(:withdraw_miss(number, robot)))
}

pub fn change_report(id: WatchId, wanted: ReportChange) {
  if not change(it => it.roster.change_report(id, wanted)) {
    toasts.show("That observation has changed, so the report wasn't saved.", kind: :warning)
  }
}

pub fn set_target(robot: Str, target: Target) { change(it => it.targets.set(robot, target)) }

pub fn set_usual_target(target: Target) { change(it => it.targets.usual = target) }

pub fn play_through(number: Int) {
  first = state.roster.upcoming().first()?.number else return
  made_before = state.roster.made_count()
  change(it => it.roster.play_through(number))

  subject = if first == number { "Match {number} is" } else { "Matches {first} to {number} are" }
  made = state.roster.made_count() - made_before
  toasts.show("{subject} over, with {made.with_noun("observation", "observations")} made.")
}

pub action reopen(number: Int) {
  skip if running

  announce_dropped(await carry_out(:reopen(number)))
}

pub action change_crew(take wanted: CrewChange) {
  queue if running

  announce_dropped(await carry_out(:change_crew(wanted)))
}

// Makes a revision once the lead has agreed to all that it would lose, which another tab may add
// to while she's being asked. Returns none if she gives no go-ahead.
pub fn carry_out(take wanted: Revision) -> Attempt? {
  began_in = copy state.succession
  var at_stake = Loss {}
  while await asking.get_go_ahead(question.about_loss(wanted, at_stake), began_in, wanted) {
    attempt = change(it => revision.apply(edit it.roster, it.targets, wanted, at_stake))
    :would_lose(lost) = attempt else return attempt
    at_stake = lost
  }

  none
}

// For a revision that drops assignments as a side effect, and not because the lead set out to.
pub fn announce_dropped(attempt: Attempt?) {
  some(:applied(dropped)) = attempt else return
  if dropped <= 0 { return }
  subject =
    dropped.with_noun("assignment no longer fits, and was", "assignments no longer fit, and were")
  toasts.show("{subject} dropped.", kind: :warning)
}

// Makes a change, and says so if it has put a target out of reach.
pub fn change<R: Owned, E>(make_change: pure fn(edit Tournament) -> R fails E) -> R fails E {
  in_reach = state.coverages.filter(it => it.standing != :unreachable).map(it => it.robot)
  answer = state.change(make_change)
  announce_unreachable(in_reach)
  answer
}

fn announce_unreachable(were_in_reach: [Robot]) {
  unreachable = outlook.unreachable(state.coverages).map(it => it.robot)
  match unreachable.filter(robot => were_in_reach.has(robot)) {
    [] => {}
    [robot] => toasts.show("{robot} can no longer reach its target.", kind: :warning)
    robots if robots.size > 4 =>
      toasts.show("{robots.size} robots can no longer reach their targets.", kind: :warning)
    robots => toasts.show("{robots.join(", ")} can no longer reach their targets.", kind: :warning)
  }
}
