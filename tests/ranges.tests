import cellmend { Format, Mark, Options, Range, Reading, Thresholds }
import ./cases {
  amid_calm, blurred, false_spike, intact, lost, sent, twelve_bits, untrained, with_confidence,
}

// The value, mark and range of each of the event's results.
fn ranged(event: [Reading], options: Options = Options {}) -> List<(i32, Mark, i32, i32)> {
  results = cellmend.decode(twelve_bits, untrained(), amid_calm(event), options)
  results[5..results.size - 5].map(
    one => (one.value, one.mark, one.range.lowest, one.range.highest)
  )
}

test "a result that isn't doubtful has its value alone as its range" {
  expect ranged(intact([501])) == [(501, :received, 501, 501)]
  expect ranged([false_spike()]) == [(400, :repaired, 400, 400)]
}

test "a lost reading's range is the format's whole range" {
  expect ranged([lost]) == [(400, :doubtful, 0, 4095)]

  signed = Format.even_parity(12, is_signed: true)
  results = cellmend.decode(signed, untrained(), amid_calm([lost]))
  expect results[5].range == Range { lowest: -2048, highest: 2047 }
}

test "a reading that could be either of two values has both in its range, and no more" {
  expect ranged([blurred(400, unknown: 0b11)]) == [(400, :doubtful, 400, 401)]
}

test "a short jump's range reaches the search's best guess, even if no certainty is asked for" {
  options = Options { thresholds: Thresholds { certain: each(0.99, 0.0) } }
  expect ranged(intact([656, 656], 20), options) == List.filled(2, (656, :doubtful, 400, 656))
  expect ranged(intact([16, 16], 20), options) == List.filled(2, (16, :doubtful, 16, 400))
}

test "only the whole range is completely certain" {
  options = Options { thresholds: Thresholds { certain: 1.0 } }
  expect ranged([blurred(400, unknown: 0b11)], options) == [(400, :doubtful, 0, 4095)]
}

test "full certainty leaves out no value, however high the confidences" {
  options = Options { thresholds: Thresholds { certain: 1.0 } }
  weak = with_confidence(sent(4, each(100, 160, 255)), 0, bits: 0b11)
  recording = amid_calm([weak], calm: sent(4))
  result = cellmend.decode(twelve_bits, untrained(), recording, options)[5]
  expect (result.value, result.mark) == (4, :doubtful)
  expect result.range == Range { lowest: 0, highest: 4095 }
}

test "a reading that isn't confidently received is never completely certain" {
  options = Options { thresholds: Thresholds { certain: 1.0 } }
  expect ranged([with_confidence(sent(400, 255), 29, bits: 1)], options)
    == [(400, :doubtful, 0, 4095)]
}

test "values that weren't listed count once they're known to lie inside" {
  // The low five data bits are unknown, and four candidates can't cover that.
  weak = blurred(400, unknown: 0x3f)
  [(value, mark, lowest, highest)] =
    ranged([weak], Options { candidates: 4 }) else panic("one reading has one result")
  expect (value, mark, lowest, highest) == (400, :doubtful, 399, 401)
}

test "a reading that's too clear to be searched still gets a narrow range" {
  options = Options { thresholds: Thresholds { confident: 99, certain: 0.99999 } }
  results = cellmend.decode(twelve_bits, untrained(), intact([400; 3], 31), options)
  expect results[1].mark is :doubtful
  expect 384 <= results[1].range.lowest and results[1].range.highest <= 415
}
