// Neighboring values that the trellis follows as one, taking each to be as likely as the next.

import ./format { Format }
import ./grid { Grid, Stride }
import ./steps { Bucket, bucket_of, sizes_in, still }

// The most spans that a column has besides its candidates.
pub const most_spans = 64

pub type Count = u32 where 1 <= it <= 1 << 31

// It has `count` values, a stride apart, and `value` is the one in the middle.
pub data Span { lowest: i32, value: i32, highest: i32, count: Count, wire_chance: F64 }
  where lowest <= value <= highest and Int(highest) - lowest < 1 << 31

pub spec fn Span.fits(self, format: Format) -> Bool {
  format.can_spell(@lowest) and format.can_spell(@highest)
}

pub inline fn Span.only(value: i32, wire_chance: F64) -> Span {
  Span { lowest: value, value, highest: value, count: 1, wire_chance }
}

// The values from `lowest` to at most `highest`, with no chance yet.
pub fn Span.of(stride: Stride, lowest: i32, highest: i32) -> Span {
  proved require 0 <= Int(highest) - lowest < 1 << 31
  claim result.lowest == lowest and result.highest <= highest

  (width, half) = (Int(highest) - lowest, (Int(highest) - lowest) / 2)
  Span {
    lowest,
    value: i32(lowest + half - half % stride),
    highest: i32(lowest + width - width % stride),
    count: u32(width / stride + 1),
    wire_chance: 0.0,
  }
}

// Visits each bucket that a step between two spans can be in, with its share of those steps.
pub inline fn each_bucket(grid: Grid, from: Span, to: Span, visit: fn(Bucket, F64)) {
  (least, share) = grid.round(Int(to.lowest) - from.highest)
  (first, last) = (bucket_of(least), bucket_of(grid.round(Int(to.highest) - from.lowest).0))
  if first == last {
    visit(first, share)
    return
  }

  (few, many) = (min(from.count, to.count), max(from.count, to.count))
  per_pair = share / (F64(few) * F64(many))
  var done = 0
  for bucket in first..=last {
    (low, high) = sizes_in(bucket)
    largest = if bucket < still { -low } else { high - 1 }
    pairs = pairs_within(largest - least + 1, few, many)
    visit(bucket, per_pair * F64(pairs - done))
    done = pairs
  }
}

// Of the pairs of values from two spans, how many make one of the lowest `steps` steps. The lowest
// step has one pair, and each of the next has one more, up to `few`. The highest are the same.
inline fn pairs_within(steps: Int, few: Count, many: Count) -> Int {
  proved require few <= many
  claim 0 <= result <= 1 << 62

  if steps <= 0 { return 0 }
  if steps <= few { return triangle(steps) }
  if steps <= many { return triangle(few) + (steps - few) * few }
  Int(few) * many - triangle(max(Int(few) + many - 1 - steps, 0))
}

inline fn triangle(side: Int) -> Int {
  proved require 0 <= side <= 1 << 31

  side * (side + 1) / 2
}
