import cellmend { Format, Mark, Options, Range, Reading }
import ./cases { amid_calm, false_spike, intact, lost, twelve_bits, untrained }

// The value, mark and range of each of the event's results.
fn ranged(event: [Reading], options: Options = Options {}) -> List<(i32, Mark, i32, i32)> {
  results = cellmend.decode(twelve_bits, untrained(), amid_calm(event), options)
  results[5..results.size - 5].map(
    one => (one.value, one.mark, one.range.lowest, one.range.highest)
  )
}

test "a result that isn't doubtful has its value alone as its range" {
  expect ranged(intact([501])) == [(501, :received, 501, 501)]
  expect ranged([false_spike()]) == [(400, :repaired, 400, 400)]
}

test "a lost reading's range is the format's whole range" {
  expect ranged([lost]) == [(400, :doubtful, 0, 4095)]

  signed = Format.even_parity(12, is_signed: true)
  results = cellmend.decode(signed, untrained(), amid_calm([lost]))
  expect results[5].range == Range { lowest: -2048, highest: 2047 }
}
