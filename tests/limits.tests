import cellmend { CrossedLimits, Limits, Options, Reading, Standing }
import ./cases { amid_calm, blurred, false_spike, intact, lost, standings, twelve_bits, untrained }

fn standings_by(recording: [Reading], limits: Limits) -> List<Standing> {
  standings(cellmend.decode(twelve_bits, untrained(), recording, Options { limits }))
}

test "a value that's equal to a limit is inside" {
  expect standings_by(intact([300, 500, 501, 299, 400]), Limits.new(300, 500))
    == [:within, :within, :above, :below, :within]
}

test "a repaired spike is within" {
  expect standings_by(amid_calm([false_spike()]), Limits.new(upper: 500))
    == List.filled(11, :within)
}

test "a doubtful result is unsure only if a limit cuts its range" {
  // This word might as well be the one for 401.
  recording = amid_calm([blurred(400, unknown: 0b11)])
  expect standings_by(recording, Limits.new(upper: 401))[5] is :within
  expect standings_by(recording, Limits.new(upper: 400))[5] is :unsure
  expect standings_by(recording, Limits.new(upper: 399)) == List.filled(11, :above)
  expect standings_by(recording, Limits.new(lower: 400))[5] is :within
  expect standings_by(recording, Limits.new(lower: 401))[5] is :unsure
  expect standings_by(recording, Limits.new(lower: 402))[5] is :below
}

test "a short jump over the limit is unsure" {
  recording = amid_calm(intact([656, 656], 20))
  expect standings_by(recording, Limits.new(upper: 500))[4..8]
    == [:within, :unsure, :unsure, :within]
}

test "a lost reading is unsure, whatever the limits" {
  expect standings_by(intact([400, 4095]) + [lost], Limits.new()) == [:within, :within, :unsure]
  expect standings_by([lost], each(Limits.new(upper: -1), Limits.new(lower: 4096))) == [:unsure]
}

test "a lower limit may equal the upper, but not be above it" {
  expect Limits.new(501, 500) fails CrossedLimits { lower: 501, upper: 500 }
  expect standings_by(intact([499, 500, 501]), Limits.new(500, 500)) == [:below, :within, :above]
}
