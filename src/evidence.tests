import ./format { Check }
import ./plain

test "every block's chance is the sum of its values' chances" (
  covers: [u8; 8],
  odd: u8,
  is_signed: Bool,
  bits: u16,
  confidence: [u8; 13],
) {
  checks = List.filled_by(each(1, 3, 8), i => Check {
    covers: covers[i] & 31,
    is_odd: (odd >> i) & 1 == 1,
  })

  format = Format.new(5, checks, is_signed)
  size = format.word_bits()
  reading = Reading.new(u32(Int(bits) % (1 << size)), confidence[..size])
  expected = plain.wire_chances(format, reading)

  var evidence = Evidence.new(format), values = Set<i32>()
  var blocks: List<Block> = [evidence.weigh(reading)]
  while blocks.pop() is some(block) {
    total = expected[block.low - format.min_value()..block.high() + 1 - format.min_value()].sum()
    expect (block.chance - total).abs() <= 1.0e-9 * total + 1.0e-90
    if block.level == 0 {
      values.add(block.low)
    } else {
      (kept, flipped) = evidence.split(block)
      blocks.extend([kept, flipped])
    }
  }

  expect values.size == 32
}

test "a glance never understates the chance of another value" (
  covers: [u8; 4],
  confidence: [u8; 7],
) {
  format = Format.new(3, covers.map(bits => Check { covers: bits & 7 }))
  word = format.encode(5) else panic("it fits")
  reading = Reading.new(word, confidence.map(decibels => decibels % 32))
  chances = plain.wire_chances(format, reading)
  evidence = Evidence.new(format)
  expect evidence.glance(reading) is some((5, rest)) and rest.chance >= 1.0 - chances[5] - 1.0e-15
  expect evidence.glance(Reading.new(word ^ 1, confidence)) is none
}
