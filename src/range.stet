// The values that a result may really have had.

import ./evidence { Block }
import ./format { Format }

type Gap = Size where it >= 1

const shell_gaps: [Gap; 8] = [701, 301, 132, 57, 23, 10, 4, 1]

// Both ends are included.
pub data Range { lowest: i32, highest: i32 }

pub inline fn Range.has(self, value: Int) -> Bool { @lowest <= value <= @highest }

// Whether it holds all of `core`, and fits the format.
internal spec fn Range.surrounds(self, core: Range, format: Format) -> Bool {
  format.min_value() <= @lowest <= core.lowest and core.highest <= @highest <= format.max_value()
}

pub inline fn only(value: i32) -> Range { Range { lowest: value, highest: value } }

pub fn whole(format: Format) -> Range {
  claim result.lowest == format.min_value() and result.highest == format.max_value()

  Range { lowest: i32(format.min_value()), highest: i32(format.max_value()) }
}

pub inline fn between(one: i32, other: i32) -> Range {
  Range { lowest: min(one, other), highest: max(one, other) }
}

// The narrowest range that holds both.
pub inline fn Range.joined(self, other: Range) -> Range {
  Range { lowest: min(@lowest, other.lowest), highest: max(@highest, other.highest) }
}

// The narrowest range that holds `core`, and has a chance of at least `certain`. The blocks mustn't
// overlap, unless each is one value. One counts only if it's wholly inside, and any chance that
// none of them has never does.
pub fn narrowest(format: Format, edit blocks: [Block], core: Range, certain: F64) -> Range {
  proved require format.can_spell(core.lowest) and format.can_spell(core.highest)
  proved require every block in blocks { block.is_within(format) }
  claim result.surrounds(core, format)
  claim every block in blocks { block.is_within(format) }

  sort_by_low(edit blocks)

  // Adding up what's outside keeps the tiny chances that rounding would lose from a sum near 1.
  total = blocks.sum(block => block.chance)
  allowed = (if total > 1.0 { 1.0 } else { total }) - certain
  var end = blocks.size, outside = 0.0
  while end > 0 and blocks[end - 1].high() > core.highest {
    if outside + blocks[end - 1].chance > allowed { break }
    end -= 1
    outside += blocks[end].chance
  }

  // Each block that's given up at the bottom may have to be made up for at the top.
  var best = whole(format), best_outside = 0.0
  for first in blocks {
    invariant best.surrounds(core, format)

    while outside > allowed and end < blocks.size {
      outside -= blocks[end].chance
      end += 1
    }

    if not (outside <= allowed) { break }
    top = if end > 0 { i32(blocks[end - 1].high()) } else { core.highest }
    range = Range { lowest: min(first.low, core.lowest), highest: max(top, core.highest) }
    if width(range) < width(best) or (width(range) == width(best) and outside < best_outside) {
      (best, best_outside) = (range, outside)
    }

    if first.low >= core.lowest { break }
    outside += first.chance
  }

  best
}

inline fn width(range: Range) -> Int { Int(range.highest) - range.lowest }

// A Shell sort. `sort` allocates, and `sorted.sort_unstable` can't be proved for a record that has
// a float in it.
fn sort_by_low(edit blocks: [Block]) {
  claim is_permutation(blocks, old blocks)

  for gap in shell_gaps {
    for next in gap..blocks.size {
      var at = next
      while at >= gap and blocks[at - gap].low > blocks[at].low {
        decreases at

        blocks.swap(at - gap, at)
        at -= gap
      }
    }
  }
}
