// What the trellis alone makes of the readings, with no verdict on top. It's how the claims say
// that a value was kept against the trellis's best guess, and only claims call it.

import ./reading { Reading }
import ./trellis { Trellis }
import ./verdict { Estimate, Thresholds, is_trusted }

// The trellis once it has seen one more reading. One of the wrong size never reaches it.
pub fn after_reading(take trellis: Trellis, thresholds: Thresholds, reading: Reading) -> Trellis {
  claim never panics
  claim terminates

  if reading.size != trellis.format().word_bits() { return trellis }
  if is_trusted(trellis.format(), thresholds, reading) {
    trellis.add_known(trellis.format().value_of(reading.bits))
  } else {
    trellis.add_noisy(reading)
  }

  trellis
}

// The best guess at a reading that has `age` readings after it, and the trellis once it's answered.
pub fn ask(take trellis: Trellis, reading: Reading, age: Size) -> (Estimate, Trellis) {
  guess = trellis.estimate(min(age, trellis.delay), trellis.format().value_of(reading.bits))
  (guess, trellis)
}

// The trellis once it has seen a recording's first `seen` readings, and been asked about the first
// `asked`. It's asked about each as soon as the delay is up, or the recording has ended.
pub spec fn trellis_at(
  start: Trellis,
  thresholds: Thresholds,
  recording: [Reading],
  seen: Int,
  asked: Int,
) -> Trellis {
  require 0 <= asked <= seen <= recording.size
  decreases seen + asked

  if seen == 0 { return start }
  if asked > 0 and asked + start.delay >= seen {
    before = trellis_at(start, thresholds, recording, seen, asked - 1)
    ask(before, recording[asked - 1], seen - asked).1
  } else {
    before = trellis_at(start, thresholds, recording, seen - 1, asked)
    after_reading(before, thresholds, recording[seen - 1])
  }
}

// The best guess at `recording[at]`, from all the readings up to the delay after it.
pub spec fn guess_at(
  start: Trellis,
  thresholds: Thresholds,
  recording: [Reading],
  at: Int,
) -> Estimate {
  require 0 <= at < recording.size

  seen = min(at + 1 + start.delay, recording.size)
  ask(trellis_at(start, thresholds, recording, seen, at), recording[at], seen - at - 1).0
}
