import /tests/cases { sent }
import ./trellis { Trellis }

fn width_of(range: Range) -> Int { range.highest - range.lowest }

data Arrival { bits: u16, confidence: [u8; 13], is_clear: Bool }

test "each value is in one block, and the blocks' chances agree with the estimate" (
  arrivals: [Arrival; 12],
  limit: CandidateLimit,
) {
  // With 10 dB or more on every bit, no reading is weak, and no column has spans.
  (format, delay, least) = (Format.even_parity(12), each(0, 3), u8(each(0, 10)))
  var trellis = Trellis.new(format, Model.untrained(1), u8(delay), limit)
  var spread = Spread.new(format, limit)
  for at, one in arrivals {
    trellis.add_noisy(
      if one.is_clear {
        sent(400)
      } else {
        Reading.new(one.bits % 8192, one.confidence.map(level => least + level % 32))
      }
    )

    if at < delay { continue }
    estimate = trellis.estimate(delay, spelled: 0)
    core = ranges.only(estimate.value)
    found = [0.9, 0.99].map(certain => trellis.range(delay, core, certain, edit spread))

    // This is more than the core only while the trellis is adrift, which takes weak readings.
    least_range = trellis.range(delay, core, 0.0, edit spread)
    expect least == 0 or least_range == core

    // Asking for full certainty rules out the shortcut, which has to have been as narrow.
    _ = trellis.range(delay, core, 1.0, edit spread)
    in_full = [0.9, 0.99].map(certain => spread.narrowest(least_range, certain))
    expect found.map(width_of) == in_full.map(width_of)

    blocks = spread.blocks[..spread.size]
    expect blocks.all(block => block.chance >= 0.0)
    expect blocks.sum(block => block.chance).is_near(1.0, 1.0e-9)

    // Where there are spans, all the chance has been moved to single values.
    if least == 0 and blocks.all(block => block.level == 0) { continue }
    var next = 0
    for block in blocks {
      expect block.low == next
      next = block.high() + 1
    }

    expect next == 4096
    expect blocks.any(block => {
      block.low == estimate.value and block.chance.is_near(estimate.certainty, 1.0e-12)
    })
  }
}
