// The rivals, in the order in which the team would choose them as partners.
import ./lists { has_no_repeats }
import ./picks { Group, Picks }
import ./roster { Roster, Watch }
import ./schedule { Robot }
import ./score { Score, score_of }

pub data Entry { key robot: Robot, group: Group, is_taken: Bool, score: Score? }

pub fn entries(roster: Roster, picks: Picks) -> List<Entry> {
  // Every rival is listed once, and nothing else is.
  claim every robot: Robot {
    result.any(it => it.robot == robot) == roster.is_rival(robot)
  }

  claim has_no_repeats(result.map(it => it.robot))
  claim every it in result {
    it.score == score_of(roster, it.robot)
      and it.is_taken == picks.taken.has(it.robot)
      and (it.group == :shortlisted) == picks.shortlist.has(it.robot)
      and (it.group == :do_not_pick) == picks.do_not_pick.has(it.robot)
  }

  claim is_ranked(result, picks)

  found = roster.rivals().map(robot => Entry {
    robot,
    group: picks.group_of(robot),
    is_taken: picks.taken.has(robot),
    score: score_of(roster, robot),
  })

  in_order(found, picks)
}

// `sort_with` promises an order only if its comparison is known to return, which isn't so for big
// integers.
fn in_order(found: [Entry], picks: Picks) -> List<Entry> {
  claim is_permutation(result, found) and is_ranked(result, picks)

  var list = List<Entry>()
  for at, entry in found {
    invariant is_permutation(list, found[..at]) and is_ranked(list, picks)

    list.insert(place_for(entry, list, picks), entry)
  }

  list
}

fn place_for(entry: Entry, list: [Entry], picks: Picks) -> Int {
  proved require is_ranked(list, picks)
  claim 0 <= result <= list.size
  claim every at in 0..result { not outranks(entry, list[at], picks) }
  claim every at in result..list.size { not outranks(list[at], entry, picks) }

  place = list.partition_point(it => not goes_before(entry, it, picks))
  prove every at in 0..place { not outranks(entry, list[at], picks) } by {
    entries_are_ordered(entry, list[place - 1], list[at], picks)
  }

  prove every at in place..list.size { not outranks(list[at], entry, picks) } by {
    entries_are_ordered(list[at], list[place], entry, picks)
  }

  place
}

fn goes_before(a: Entry, b: Entry, picks: Picks) -> Bool {
  claim result == outranks(a, b, picks)

  if a.group != b.group { return Int(a.group) < Int(b.group) }
  if a.group == :shortlisted { return place_of(a.robot, picks) < place_of(b.robot, picks) }
  lead = compare(a.score, b.score)
  if lead != 0 { lead > 0 } else { has_lower_number(a.robot, b.robot) }
}

fn place_of(robot: Str, picks: Picks) -> Int {
  claim if picks.shortlist.has(robot) { picks.shortlist.get(result) == robot }

  picks.shortlist.find(robot) else picks.shortlist.size
}

// This is above 0 if `a` is the better, and 0 if only their team numbers can decide.
fn compare(a: Score?, b: Score?) -> Int {
  claim (result > 0) == is_better(a, b) and (result < 0) == is_better(b, a)

  match (a, b) {
    (some(first), some(second)) => {
      lead = first.compare(second)
      if lead != 0 { return lead }
      more_scouts = first.averages.size - second.averages.size
      if more_scouts != 0 { more_scouts } else { first.rating_count() - second.rating_count() }
    }
    else => Int(a is not none) - Int(b is not none)
  }
}

// A letter isn't a digit, so 99A comes after 99 and before 100.
fn has_lower_number(a: Str, b: Str) -> Bool { (digit_count(a), a) < (digit_count(b), b) }

fn digit_count(robot: Str) -> Int { robot.bytes.count(it => it.is_digit()) }

pub fn next_pick(list: [Entry]) -> Robot? {
  claim (result is none) == every it in list { it.is_taken or it.group == :do_not_pick }
  claim if result is some(robot) {
    any at, it in list {
      it.robot == robot
        and not it.is_taken
        and it.group != :do_not_pick
        and every earlier in 0..at {
          list[earlier].is_taken or list[earlier].group == :do_not_pick
        }
    }
  }

  list.first_where(it => not it.is_taken and it.group != :do_not_pick)?.robot
}

// The observations of a robot whose notes count, in the order of their matches.
pub fn noted(roster: Roster, robot: Str) -> List<Watch> {
  claim is_permutation(result, roster.watches.filter(watch => {
    watch.robot == robot
      and watch.number <= roster.played_through
      and not watch.is_missed
      and not watch.report.note.is_empty()
  }))

  roster.watches
    .filter(watch => watch.robot == robot and roster.is_made(watch) and watch.report.note != "")
    .sorted_by(watch => watch.number)
}

// The list as a message for the team's chat.
pub fn as_text(roster: Roster, list: [Entry]) -> Text {
  next = next_pick(list).map(robot => "Next pick: {robot}") else "There's no next pick."
  var lines: List<Text> = ["Pick list", next]
  for at, entry in list {
    if at == 0 or list[at - 1].group != entry.group { lines.push("\n{entry.group.label}") }
    lines.push("{at + 1}. {entry.text()}")
    for watch in noted(roster, entry.robot) {
      lines.push("- {watch.report.note} ({roster.name_of(watch.scout)}, Q{watch.number})")
    }
  }

  lines.join("\n")
}

fn Entry.text(self) -> Text {
  name = if @is_taken { "{@robot} (Taken)" } else { @robot }
  found = @score else return "{name}: No ratings"
  mark = found.mark().map(it => ", {it.label}") else ""
  "{name}: {found.text()} ({found.basis()}){mark}"
}

// The lead is never told to pick her own robot, one that's gone or one that she has ruled out, and
// is never told that there's no pick while there is one.
pub proof fn the_next_pick_can_be_picked(roster: Roster, picks: Picks, robot: Robot) {
  spec next = next_pick(entries(roster, picks))
  spec is_available =
    roster.is_rival(robot) and not picks.taken.has(robot) and not picks.do_not_pick.has(robot)
  claim if next == robot { is_available }
  claim if is_available { next is not none }
}

// The order that README.md gives, in the terms that the claims are written in.

spec fn is_ranked(list: [Entry], picks: Picks) -> Bool {
  every later in 0..list.size {
    every earlier in 0..later { not outranks(list[later], list[earlier], picks) }
  }
}

spec fn outranks(a: Entry, b: Entry, picks: Picks) -> Bool {
  if a.group != b.group { return a.group == :shortlisted or b.group == :do_not_pick }
  if a.group == :shortlisted { return place_of(a.robot, picks) < place_of(b.robot, picks) }
  is_better(a.score, b.score)
    or (not is_better(b.score, a.score) and has_lower_number(a.robot, b.robot))
}

spec fn is_better(a: Score?, b: Score?) -> Bool {
  first = a else return false
  second = b else return true
  if first.is_above(second) or second.is_above(first) { return first.is_above(second) }
  if first.averages.size != second.averages.size {
    return first.averages.size > second.averages.size
  }

  first.rating_count() > second.rating_count()
}

// What a sort needs of an order.
proof fn entries_are_ordered(a: Entry, b: Entry, c: Entry, picks: Picks) {
  claim not (outranks(b, c, picks) and outranks(c, b, picks))
  claim not outranks(a, c, picks) or outranks(a, b, picks) or outranks(b, c, picks)
}
