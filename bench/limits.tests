// The first few cells of MEASUREMENTS.md's measurement.

test "a healthy cell is seldom unsure, and a doubtful result's range seldom misses" {
  set_time_limit(120s)
  (noise, one_unsure_in) = each((0.4, 1000), (0.6, 100))
  counts = Trial { noise, cells: 1 }.measure(far_limit)
  expect counts.unsure <= counts.results / one_unsure_in
  expect counts.doubtful > 500 and counts.doubtful_missed <= counts.doubtful / 100
}

test "jumps in bursts of noise leave few results unsure of a limit that's far off" {
  set_time_limit(120s)
  counts = Trial { noise: 0.6, cells: 2, jump: 160 }.measure(far_limit)
  expect counts.unsure <= counts.results * 5 / 1000
}

test "on a wire with dropouts, hardly a reading that's over the limit is taken to be within" {
  set_time_limit(120s)
  counts = Trial { noise: 0.4, cells: 3, lost_chance: 0.05 }.measure(crossed_limit)
  expect counts.over > 1000 and counts.over_but_within <= counts.over / 1000
}
