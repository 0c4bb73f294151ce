fn tally_of(standings: [Standing], allowance: Size) -> Tally {
  var tally = Tally.new(allowance)
  for standing in standings { tally.add(standing) }
  tally
}

fn first_run(standings: [Standing], allowance: Size, kinds: [Standing]) -> Int? {
  for start in 0..standings.size - allowance {
    if standings[start..start + allowance + 1].all(one => kinds.has(one)) { return start }
  }

  none
}

test "the report is what a look through all the standings gives" (
  standings: List<Standing>,
  has_waiting: Bool,
) {
  allowance = each(0, 1, 2, 5)
  first_breach = first_run(standings, allowance, [:above, :below])
  first_concern = first_run(standings, allowance, [:above, :below, :unsure])
  is_clear = standings.size > 0 and first_concern is none and not has_waiting
  expect tally_of(standings, allowance).report(has_waiting) == Report {
    within: standings.count(one => one is :within),
    above: standings.count(one => one is :above),
    below: standings.count(one => one is :below),
    unsure: standings.count(one => one is :unsure),
    first_breach,
    first_concern,
    outcome: if first_breach is not none {
      :failed
    } else if is_clear {
      :passed
    } else {
      :undecided
    },
  }
}

test "a cell can still fail after its counts have stopped" {
  most = Int.max_value()
  var tally = Tally { allowance: 1, total: most, within: most }
  for standing in [Standing.within, :above] { tally.add(standing) }
  expect tally.report(has_waiting: false).outcome is :passed
  tally.add(:below)
  report = tally.report(has_waiting: false)
  expect report.outcome is :failed and (report.within, report.above, report.below) == (most, 1, 1)
}

test "a cell can still pass or fail in a phase that starts after its positions have stopped" {
  most = Int.max_value()
  var tally = Tally { allowance: 0, total: most, within: most }.next_phase(0)
  tally.add(:within)
  expect tally.report(has_waiting: false).outcome is :passed
  tally = tally.next_phase(1)
  for standing in [Standing.within, :above, :below] { tally.add(standing) }
  report = tally.report(has_waiting: false)
  expect (report.outcome, report.first_breach, report.first_concern) == (:failed, most, most)
}
