import /tests/cases { sent, twelve_bits, untrained }
import ./trellis { Trellis }
import ./verdict { Estimate }

fn width_of(range: Range) -> Int { range.highest - range.lowest }

fn has_estimate(portions: [Portion], estimate: Estimate) -> Bool {
  portions.any(portion => {
    portion.lowest == estimate.value and portion.chance.is_near(estimate.certainty, 1.0e-12)
  })
}

data Arrival { bits: u16, confidence: [u8; 13], is_clear: Bool }

test "each value is in one portion, and the portions' chances agree with the estimate" (
  arrivals: [Arrival; 12],
  max_candidates: CandidateLimit,
) {
  // With 10 dB or more on every bit, no reading is weak, and no column has spans.
  (format, delay, least) = (twelve_bits, each(0, 3), u8(each(0, 10)))
  var trellis = Trellis.new(format, untrained(), u8(delay), max_candidates)
  var spread = Spread.new(format, max_candidates)
  for at, one in arrivals {
    trellis.add_noisy(
      if one.is_clear {
        sent(400)
      } else {
        Reading.new(one.bits % 8192, one.confidence.map(level => least + level % 32))
      }
    )

    if at < delay { continue }
    estimate = trellis.estimate(delay, spelled: 0)
    core = ranges.only(estimate.value)
    found = [0.9, 0.99].map(certain => trellis.range(delay, core, certain, edit spread))

    // This is more than the core only while the trellis is adrift, which takes weak readings.
    least_range = trellis.range(delay, core, 0.0, edit spread)
    expect least == 0 or least_range == core

    // Asking for full certainty rules out the shortcut, which has to have been as narrow.
    _ = trellis.range(delay, core, 1.0, edit spread)
    column = trellis.column(delay)
    expect least == 0 or not column.has_spans()
    partition = spread.partition[..spread.partition_size]
    var measured = if column.has_spans() {
      copy spread.points[..spread.point_count]
    } else {
      copy partition
    }

    in_full =
      [0.9, 0.99].map(certain => ranges.narrowest(format, edit measured, least_range, certain))
    expect found.map(width_of) == in_full.map(width_of)
    expect measured.all(portion => portion.chance >= 0.0)
    expect measured.sum(portion => portion.chance).is_near(1.0, 1.0e-9)

    var next = 0
    for portion in partition.sorted_by(portion => portion.lowest) {
      expect portion.lowest == next
      next = portion.highest + 1
    }

    expect next == 4096

    // The estimate can also be a span's middle value, which has no portion to itself.
    if column.listed()[column.candidate_count..].any(span => span.value == estimate.value) {
      continue
    }

    expect has_estimate(partition, estimate) and has_estimate(measured, estimate)
  }
}
