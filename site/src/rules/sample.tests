import ./outlook

test "the sample has something in each list, and gaps that the planner can fill" {
  var sample = tournament()
  before = sample.targets.coverages(sample.roster)
  expect outlook.unreachable(before).size == 1 and outlook.running_out(before).size > 1
  expect outlook.lone_opinions(sample.roster, before).size > 1
  expect outlook.totals(before).unplanned > 0

  planner.fill_gaps(edit sample.roster, sample.targets)
  expect outlook.totals(sample.targets.coverages(sample.roster)).unplanned == 0
}
