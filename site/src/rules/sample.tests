import ./outlook
import ./picks { Group }
import ./score { Mark }

test "the sample has something in each list, and gaps that the planner can fill" {
  var sample = tournament()
  before = sample.targets.coverages(sample.roster)
  expect outlook.unreachable(before).size == 1 and outlook.running_out(before).size > 1
  expect outlook.lone_opinions(sample.roster, before).size > 1
  expect outlook.totals(before).to_book > 0

  planner.fill_gaps(edit sample.roster, sample.targets)
  expect outlook.totals(sample.targets.coverages(sample.roster)).to_book == 0
}

test "the sample shows reports and picks in use, and leaves something to rate" {
  sample = tournament()
  list = pick_list.entries(sample.roster, sample.picks)
  expect Group.all.all(group => list.any(it => it.group == group)) and list.any(it => it.is_taken)
  expect Mark.all.all(mark => list.any(it => it.score is some(found) and found.mark() == mark))
  expect list.any(it => not pick_list.noted(sample.roster, it.robot).is_empty())
  expect outlook.rival_observations(sample.roster).any(it => it.report.rating is none)
  expect sample.next().picks == Picks()
}
