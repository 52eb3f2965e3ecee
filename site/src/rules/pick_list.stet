// The rivals, in the order in which the team would choose them as partners.
import ./picks { Group, Picks }
import ./roster { Roster, Watch }
import ./schedule { Robot }
import ./score { Score, score_of }

pub data Entry { key robot: Robot, group: Group, is_taken: Bool, score: Score? }

pub fn entries(roster: Roster, picks: Picks) -> List<Entry> {
  found = roster.rivals().map(robot => Entry {
    robot,
    group: picks.group_of(robot),
    is_taken: picks.taken.has(robot),
    score: score_of(roster, robot),
  })

  in_order(found, picks)
}

fn in_order(take found: List<Entry>, picks: Picks) -> List<Entry> {
  found.sort_with((a, b) => goes_before(a, b, picks))
  found
}

fn goes_before(a: Entry, b: Entry, picks: Picks) -> Bool {
  if a.group != b.group { return Int(a.group) < Int(b.group) }
  if a.group == :shortlisted { return place_of(a.robot, picks) < place_of(b.robot, picks) }
  lead = compare(a.score, b.score)
  if lead != 0 { lead > 0 } else { has_lower_number(a.robot, b.robot) }
}

fn place_of(robot: Str, picks: Picks) -> Int {
  picks.shortlist.find(robot) else picks.shortlist.size
}

// This is above 0 if `a` is the better, and 0 if only their team numbers can decide.
fn compare(a: Score?, b: Score?) -> Int {
  match (a, b) {
    (some(first), some(second)) => {
      lead = first.compare(second)
      if lead != 0 { return lead }
      more_scouts = first.opinions.size - second.opinions.size
      if more_scouts != 0 { more_scouts } else { first.rating_count() - second.rating_count() }
    }
    else => Int(a is not none) - Int(b is not none)
  }
}

// A letter isn't a digit, so 99A comes after 99 and before 100.
fn has_lower_number(a: Str, b: Str) -> Bool { (digit_count(a), a) < (digit_count(b), b) }

fn digit_count(robot: Str) -> Int { robot.bytes.count(it => it.is_digit()) }

pub fn next_pick(list: [Entry]) -> Robot? {
  list.first_where(it => not it.is_taken and it.group != :do_not_pick)?.robot
}

// The observations of a robot whose notes count, in the order of their matches.
pub fn noted(roster: Roster, robot: Str) -> List<Watch> {
  claim is_permutation(result, roster.watches.filter(watch => {
    watch.robot == robot
      and watch.number <= roster.played_through
      and not watch.is_missed
      and not watch.report.note.is_empty()
  }))

  roster.watches
    .filter(watch => watch.robot == robot and roster.is_made(watch) and watch.report.note != "")
    .sorted_by(watch => watch.number)
}

// The list as a message for the team's chat.
pub fn as_text(roster: Roster, list: [Entry]) -> Text {
  next = next_pick(list).map(robot => "Next pick: {robot}") else "There's no next pick."
  var lines: List<Text> = ["Pick list", next]
  for at, entry in list {
    if at == 0 or list[at - 1].group != entry.group { lines.push("\n{entry.group.label}") }
    lines.push("{at + 1}. {entry.text()}")
    for watch in noted(roster, entry.robot) {
      lines.push("- {watch.report.note} ({roster.name_of(watch.scout)}, Q{watch.number})")
    }
  }

  lines.join("\n")
}

fn Entry.text(self) -> Text {
  name = if @is_taken { "{@robot} (Taken)" } else { @robot }
  found = @score else return "{name}: No ratings"
  mark = found.mark().map(it => ", {it.label}") else ""
  "{name}: {found.text()} ({found.basis()}){mark}"
}
