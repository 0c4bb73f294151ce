// What the wire alone says about one reading: the chance of each value, given the bits, their
// confidences and the parity checks.
//
// There can be billions of values, so they're weighed in blocks that share their high bits. One
// pass over the code's syndromes (a Wolf trellis) makes any block's exact chance a single lookup.

import ./format { Format, Syndrome }
import ./reading { Reading }

// The odds that a bit is wrong, for each confidence. They're F64s because the best explanation of a
// word may flip eight bits of 255 dB, which has odds of 1e-204.
const error_odds: List<F64> = List.filled_by(256, decibels => F64(10).pow(-F64(decibels) / 10.0))

type Level = u8 where it < 32
type Distance = Int where 1 <= it <= 3

// The 2^level values from `low` on.
pub data Block {
  low: i32 = 0,
  level: Level = 0,
  // The checks that still fail once the high bits are taken to be this block's.
  syndrome: Syndrome = 0,
  // The odds of the errors in those high bits, over the total odds of all values.
  weight: F64 = 0.0,
  // The chance that the value is in this block.
  chance: F64 = 0.0,
}

pub inline fn Block.high(self) -> Int { Int(@low) + (1 << @level) - 1 }

// Whether the format has all of the block's values, and all of its checks.
pub spec fn Block.is_within(self, format: Format) -> Bool {
  format.can_spell(@low)
    and format.can_spell(@high())
    and @level <= format.data_bits
    and @syndrome < 1 << format.check_bits
}

pub type Evidence {
  pub readonly format: Format,
  // The checks that cover each data bit.
  checks_of_bit: List<Syndrome>,
  // Any two valid words differ in at least this many bits, which is counted up to 3.
  distance: Distance,
  // A row for each level. Its item s is the total odds of all errors, in the check bits and that
  // many low data bits, whose syndrome is s.
  odds: List<F64>,
  // The odds that each data bit is wrong.
  flip_odds: [F64; 32] = [0.0; 32],
  // The received value less the format's lowest, so that its bits sort like values even if signed.
  offset: Int = 0,
}
  claim @checks_of_bit.size == @format.data_bits
  claim every checks in @checks_of_bit { checks < 1 << @format.check_bits }
  claim @odds.size == (@format.data_bits + 1) << @format.check_bits

pub fn Evidence.new(format: Format) -> Evidence {
  claim result.format == format

  checks_of_bit = List.filled_by(format.data_bits, bit => {
    format.syndrome(u32(1) << (format.check_bits + bit)) ^ format.syndrome(0)
  })

  Evidence {
    format,
    checks_of_bit,
    distance: distance_of(checks_of_bit),
    odds: List.filled((format.data_bits + 1) << format.check_bits, 0.0),
  }
}

fn distance_of(checks_of_bit: [Syndrome]) -> Distance {
  if checks_of_bit.has(0) { return 1 }
  has_twins = Set.of(checks_of_bit).size < checks_of_bit.size
  if has_twins or checks_of_bit.any(checks => checks.is_power_of_two()) { 2 } else { 3 }
}

// If the reading passes parity, returns its value, and a block for all the others, whose chance is
// only an upper bound. It's much cheaper than `weigh`, but that block can't be split.
pub fn Evidence.glance(self, reading: Reading) -> (i32, Block)? {
  claim if result is some((value, rest)) { @format.can_spell(value) and rest.is_within(@format) }

  if not @format.passes_parity(reading.bits) { return none }

  // Item k is the total odds of all the errors of k bits or more.
  var odds = [1.0, 0.0, 0.0, 0.0]
  for confidence in reading.confidence() {
    flip = error_odds[confidence]
    for k in reverse 0..4 { odds[k] += flip * odds[max(k - 1, 0)] }
  }

  rest = Block {
    low: i32(@format.min_value()),
    level: Level(@format.data_bits),
    chance: odds[@distance],
  }

  (@format.value_of(reading.bits), rest)
}

// Takes in a reading, in place of the last one, and returns the block of all values.
pub simd fn Evidence.weigh(edit self, reading: Reading) -> Block {
  require reading.size == @format.word_bits()
  claim @format == old @format and result.is_within(@format)

  confidence = reading.confidence()
  check_bits = @format.check_bits
  @odds[0] = 1.0
  for bit in 0..check_bits {
    flip = error_odds[confidence[bit]]
    for syndrome in 0..(1 << bit) { @odds[(1 << bit) + syndrome] = flip * @odds[syndrome] }
  }

  width = 1 << check_bits
  for bit in 0..@format.data_bits {
    flip = error_odds[confidence[check_bits + bit]]
    @flip_odds[bit] = flip
    start = (bit + 1) * width
    add_bit(
      edit @odds[start..start + width],
      @odds[start - width..start],
      @checks_of_bit[bit],
      flip,
    )
  }

  @offset = @format.value_of(reading.bits) - @format.min_value()
  level = Level(@format.data_bits)
  syndrome = @format.syndrome(reading.bits)
  weight = 1.0 / @odds_below(level, syndrome)
  Block { low: i32(@format.min_value()), level, syndrome, weight, chance: 1.0 }
}

// Sets `row[s]` to `below[s] + flip * below[s ^ checks]`.
inline fn add_bit(edit row: [F64], below: [F64], checks: Syndrome, flip: F64) {
  proved require row.size == below.size and checks < row.size
  proved require 2 <= row.size <= 256 and row.size.is_power_of_two()

  if row.size == 2 {
    for s in 0..2 { row[s] = below[s] + flip * below[s ^ Int(checks)] }
    return
  }

  // The low two bits of `checks` reorder a vector's lanes, which is quick only for a constant.
  match checks & 3 {
    0 => add_bit_by_fours(edit row, below, checks, 0, flip)
    1 => add_bit_by_fours(edit row, below, checks, 1, flip)
    2 => add_bit_by_fours(edit row, below, checks, 2, flip)
    else => add_bit_by_fours(edit row, below, checks, 3, flip)
  }
}

inline fn add_bit_by_fours(
  edit row: [F64],
  below: [F64],
  checks: Syndrome,
  low_checks: Int,
  flip: F64,
) {
  proved require row.size == below.size and checks < row.size
  proved require 4 <= row.size <= 256 and row.size.is_power_of_two()

  for at in 0..row.size by 4 {
    // Without this, the slices are proved only by a long search.
    proof partner_is_in_row(row.size, at, checks)
    other = at ^ Int(checks & 0xfc)
    (kept, flipped) = (below[at..at + 4], below[other..other + 4])
    var sums = [0.0; 4]
    for k in 0..4 { sums[k] = kept[k] + flip * flipped[k ^ low_checks] }
    row[at..at + 4].copy_from(sums)
  }
}

proof fn partner_is_in_row(size: Int, at: Int, checks: Syndrome) {
  require 4 <= size <= 256 and size.is_power_of_two()
  require 0 <= at < size and at % 4 == 0 and checks < size
  claim (at ^ Int(checks & 0xfc)) + 4 <= size by bits
}

// Halves a block. The first half agrees with the next received bit, and the second flips it.
pub inline fn Evidence.split(self, block: Block) -> (Block, Block) {
  require block.level > 0
  proved require block.is_within(@format)
  claim result.0.level == block.level - 1 and result.0.is_within(@format)
  claim result.1.level == block.level - 1 and result.1.is_within(@format)

  level = Level(block.level - 1)
  kept_offset = @offset & (1 << level)
  kept = @block(block.low + kept_offset, level, block.syndrome, block.weight)
  flipped = @block(
    block.low + (kept_offset ^ (1 << level)),
    level,
    block.syndrome ^ @checks_of_bit[level],
    block.weight * @flip_odds[level],
  )

  (kept, flipped)
}

// The block of just one of a block's values.
pub fn Evidence.narrow(self, block: Block, value: i32) -> Block {
  proved require block.is_within(@format)

  var part = block
  while part.level > 0 {
    (kept, flipped) = @split(part)
    part = if kept.low <= value <= kept.high() { kept } else { flipped }
  }

  part
}

// The chance that the lowest `count` data bits are this value's, by their confidences alone.
pub fn Evidence.chance_of_low_bits(self, value: i32, count: Size) -> F64 {
  errors = (value - @format.min_value()) ^ @offset
  var chance = 1.0
  for bit, flip in @flip_odds.first_items(count) {
    chance *= (if (errors >> bit) & 1 == 1 { flip } else { 1.0 }) / (1.0 + flip)
  }

  chance
}

inline fn Evidence.block(self, low: Int, level: Level, syndrome: Syndrome, weight: F64) -> Block {
  Block { low: i32(low), level, syndrome, weight, chance: weight * @odds_below(level, syndrome) }
}

inline fn Evidence.odds_below(self, level: Level, syndrome: Syndrome) -> F64 {
  @odds[(Int(level) << @format.check_bits) + syndrome]
}
