fn run_of(length: Size) -> WeakRun {
  var run = no_run
  for _ in 0..length { run = run.next(is_weak: true) }
  run
}

fn effects(length: Size) -> (Bool, Bool, Bool) {
  run = run_of(length)
  (run.has_begun(), run.has_outlasted_burst(), run.is_long())
}

test effects {
  0    => (false, false, false)
  1    => (true, false, false)
  4    => (true, false, false)
  5    => (true, true, false)
  9    => (true, true, false)
  10   => (true, true, true)
  1000 => (true, true, true)
}

test "less may be dropped the longer a run is, up to ten readings" {
  (length, share) = each((0, 20.0), (1, 20.0), (2, 10.0), (10, 2.0), (1000, 2.0))
  expect run_of(length).share_of(20.0) == share
}

expect run_of(7).next(is_weak: false) == no_run
