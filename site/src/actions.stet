// The changes that several screens can make, with what the lead is told about them.
import widgets/dialog
import widgets/toasts
import ./rules/coverage { Target }
import ./rules/crew { CrewChange, ScoutId }
import ./rules/outlook
import ./rules/report { ReportChange }
import ./rules/revision { Attempt, Loss, Revision }
import ./rules/roster { WatchId }
import ./rules/schedule { Robot }
import ./rules/succession { Succession }
import ./rules/tournament { Tournament }
import ./state

pub action assign(number: Int, take robot: Robot, scout: ScoutId) {
  queue if running

  attempt = await revise(
    :assign(number, robot, scout),
    detail: "This scout would take over {robot}, and leave any other robot in match {number}.",
    accept: "Assign it anyway",
  )

  // The page offers only what's allowed, so a refusal means that another tab got in first.
  if attempt == :refused {
    toasts.show("That scout can't watch {robot} in match {number} any more.", kind: :warning)
  }
}

pub action unassign(number: Int, take robot: Robot) {
  queue if running

  _ = await revise(
    :unassign(number, robot),
    detail: "{robot} would have no scout in match {number}.",
    accept: "Take them off anyway",
  )
}

pub fn set_missed(number: Int, robot: Str, is_missed: Bool) {
  if is_missed {
    change(it => it.roster.set_missed(number, robot, true))
  } else {
    withdraw_miss(number, robot)
  }
}

action withdraw_miss(number: Int, take robot: Robot) {
  queue if running

  announce_dropped(
    await revise(
      :withdraw_miss(number, robot),
      detail: "This match is reopened, and that scout has left or has a duty then, so the robot would have no scout. To keep what they saw, end the match first.",
      accept: "Withdraw it anyway",
    )
  )
}

pub fn change_report(id: WatchId, wanted: ReportChange) {
  if not change(it => it.roster.change_report(id, wanted)) {
    toasts.show("That observation has changed, so the report wasn't saved.", kind: :warning)
  }
}

pub fn set_target(robot: Str, target: Target) { change(it => it.targets.set(robot, target)) }

pub fn set_usual_target(target: Target) { change(it => it.targets.usual = target) }

pub fn play_through(number: Int) {
  first = state.roster.upcoming().first()?.number else return
  made_before = state.roster.made_count()

  // If another tab has just gone further, going back would reopen its matches unasked.
  change(it => it.roster.play_through(max(number, it.roster.played_through)))

  subject = if first == number { "Match {number} is" } else { "Matches {first} to {number} are" }
  made = state.roster.made_count() - made_before
  toasts.show("{subject} over, with {made.with_noun("observation", "observations")} made.")
}

pub action reopen(number: Int) {
  skip if running

  announce_dropped(
    await revise(
      :reopen(number),
      detail: "They can't be bookings again, as their scouts have left or have duties then, or the robot is ours. A played match can be corrected without reopening it.",
      accept: "Reopen anyway",
    )
  )
}

pub action change_crew(take wanted: CrewChange) {
  queue if running

  announce_dropped(
    await revise(
      :change_crew(wanted),
      detail: "What was seen in a reopened match can't stay if its scout has left or has a duty then, or the robot is ours. To keep it, end the match first.",
      accept: "Change it anyway",
    )
  )
}

// Asks first if the revision would lose observations or reports, and again if another tab adds to
// them meanwhile. Returns none if the lead thinks better of it, or what it was about has gone.
pub fn revise(take wanted: Revision, detail: Str, accept: Str) -> Attempt? {
  asked_in = copy state.succession
  var agreed = Loss {}
  loop {
    if not is_same_tournament(asked_in) or not is_same_scout(asked_in, wanted) { return none }
    attempt = change(it => revision.apply(edit it.roster, it.targets, wanted, agreed))
    :would_lose(lost) = attempt else return attempt
    if not await may_lose(lost, detail, accept) { return none }
    agreed = lost
  }
}

// Whether this is still the tournament that a question was asked in. If not, the lead is told.
pub fn is_same_tournament(asked_in: Succession) -> Bool {
  if state.latest().has_tournament_of(asked_in) { return true }
  toasts.show("Nothing was changed, because the tournament has been replaced.", kind: :warning)
  false
}

fn is_same_scout(asked_in: Succession, wanted: Revision) -> Bool {
  scout = wanted.scout(asked_in.tournament().roster) else return true
  is_same = wanted.scout(state.roster) == scout and state.succession.has_scout_of(asked_in, scout)
  if is_same { return true }
  toasts.show("Nothing was changed, because that scout is no longer there.", kind: :warning)
  false
}

fn may_lose(lost: Loss, detail: Str, accept: Str) -> Bool {
  var amounts = List<Text>(), explained = Text(detail)
  if not lost.observations.is_empty() {
    amounts.push(lost.observations.size.with_noun("observation", "observations"))
  }

  if not lost.reports.is_empty() {
    amounts.push(lost.reports.size.with_noun("report", "reports"))
    explained.add(" A rating or a note goes when its scout no longer has that robot in that match.")
  }

  question = "Lose {amounts.join(" and ")}?"
  await dialog.confirm(question, detail: explained, accept: accept, is_destructive: true)
}

// For a revision that drops assignments as a side effect, and not because the lead set out to.
pub fn announce_dropped(attempt: Attempt?) {
  some(:applied(dropped)) = attempt else return
  if dropped <= 0 { return }
  subject =
    dropped.with_noun("assignment no longer fits, and was", "assignments no longer fit, and were")
  toasts.show("{subject} dropped.", kind: :warning)
}

// Makes a change, and says so if it has put a target out of reach.
pub fn change<R: Owned, E>(make_change: pure fn(edit Tournament) -> R fails E) -> R fails E {
  in_reach = state.coverages.filter(it => it.standing != :unreachable).map(it => it.robot)
  answer = state.change(make_change)
  announce_unreachable(in_reach)
  answer
}

fn announce_unreachable(were_in_reach: [Robot]) {
  unreachable = outlook.unreachable(state.coverages).map(it => it.robot)
  match unreachable.filter(robot => were_in_reach.has(robot)) {
    [] => {}
    [robot] => toasts.show("{robot} can no longer reach its target.", kind: :warning)
    robots if robots.size > 4 =>
      toasts.show("{robots.size} robots can no longer reach their targets.", kind: :warning)
    robots => toasts.show("{robots.join(", ")} can no longer reach their targets.", kind: :warning)
  }
}
