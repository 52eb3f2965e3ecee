// Every question that the page asks the lead, and when her answer can no longer be acted on.
import ./revision { Loss, Revision }
import ./sample
import ./succession { Succession }
import ./tournament { Tournament }

// `accept` is the label of the button that agrees.
pub data Question { title: Text, detail: Text, accept: Text }

// Returns none if there's nothing to lose.
pub fn about_loss(wanted: Revision, lost: Loss) -> Question? {
  var (detail, accept) = wording_of(wanted)
  var amounts = List<Text>()
  if not lost.observations.is_empty() {
    amounts.push(lost.observations.size.with_noun("observation", "observations"))
  }

  if not lost.reports.is_empty() {
    amounts.push(lost.reports.size.with_noun("report", "reports"))
    detail.add(" A rating or a note goes when its scout no longer has that robot in that match.")
  }

  if amounts.is_empty() { return none }
  Question { title: "Lose {amounts.join(" and ")}?", detail, accept }
}

const loss_by_clearing =
  "What was seen in a reopened match would go with the bookings. To keep it, end the match first."

// Why a revision would lose something, and the button that agrees to it.
fn wording_of(wanted: Revision) -> (Text, Text) {
  match wanted {
    :use_list(_) => (
      "Your scouts have seen robots in matches that this list doesn't have them in.",
      "Use it anyway",
    )
    :reopen(_) => (
      "They can't be bookings again, as their scouts have left or have duties then, or the robot is ours. A played match can be corrected without reopening it.",
      "Reopen anyway",
    )
    :change_crew(_) => (
      "What was seen in a reopened match can't stay if its scout has left or has a duty then, or the robot is ours. To keep it, end the match first.",
      "Change it anyway",
    )
    :clear_bookings => (loss_by_clearing, "Clear them anyway")
    :plan_afresh => (loss_by_clearing, "Plan it anyway")
    :withdraw_miss(_, _) => (
      "This match is reopened, and that scout has left or has a duty then, so the robot would have no scout. To keep what they saw, end the match first.",
      "Withdraw it anyway",
    )
    :assign(number, robot, _) => (
      "This scout would take over {robot}, and leave any other robot in match {number}.",
      "Assign it anyway",
    )
    :unassign(number, robot) =>
      ("{robot} would have no scout in match {number}.", "Take them off anyway")
  }
}

// What can take the open tournament's place.
pub table Replacement | accept: Str {
  new_tournament      | "Start a new one"
  sample              | "Load the sample"
  backup              | "Open the backup"
}

// Returns none if there's only the sample to lose.
pub fn about_replacing(open: Tournament, replacement: Replacement) -> Question? {
  (title, detail) = if not open.is_sample {
    (
      "Replace this tournament?",
      "Its match list and observations will go. Save a backup first if you want to keep them.",
    )
  } else if sample.has_other_names(open.roster.crew) {
    ("Replace the sample?", "The scouts that you added or renamed will go with it.")
  } else {
    return none
  }

  Question { title, detail, accept: replacement.accept }
}

// What another tab may have taken away, while this one was asking or hadn't heard.
pub table Gone | notice: Str {
  tournament   | "Nothing was changed, because the tournament has been replaced."
  scout        | "Nothing was changed, because that scout is no longer there."
}

// Returns none if the day is still the one that the lead acted in, and so is any scout whom the
// revision that she `wanted` is about.
pub fn gone_since(was: Succession, now: Succession, wanted: read Revision?) -> Gone? {
  if not now.has_tournament_of(was) { return :tournament }
  scout = try wanted?.scout(was.tournament().roster)
  is_same = wanted?.scout(now.tournament().roster) == scout and now.has_scout_of(was, scout)
  if is_same { none } else { :scout }
}
