// The values that a result may really have had.

import ./format { Format }

type Gap = Size where it >= 1

const shell_gaps: [Gap; 8] = [701, 301, 132, 57, 23, 10, 4, 1]

// Both ends are included.
pub data Range { lowest: i32, highest: i32 }

// A part of a reading's chance, which lies somewhere from `lowest` to `highest`.
pub data Portion { lowest: i32, highest: i32, chance: F64 }

pub spec fn Portion.fits(self, format: Format) -> Bool {
  format.can_spell(@lowest) and format.can_spell(@highest)
}

pub inline fn Portion.only(value: i32, chance: F64) -> Portion {
  Portion { lowest: value, highest: value, chance }
}

pub inline fn Range.has(self, value: Int) -> Bool { @lowest <= value <= @highest }

// Whether it holds all of `core`, and fits the format.
internal spec fn Range.surrounds(self, core: Range, format: Format) -> Bool {
  format.min_value() <= @lowest <= core.lowest and core.highest <= @highest <= format.max_value()
}

pub inline fn only(value: i32) -> Range { Range { lowest: value, highest: value } }

pub fn whole(format: Format) -> Range {
  claim result.lowest == format.min_value() and result.highest == format.max_value()

  Range { lowest: i32(format.min_value()), highest: i32(format.max_value()) }
}

pub inline fn between(one: i32, other: i32) -> Range {
  Range { lowest: min(one, other), highest: max(one, other) }
}

// The narrowest range that holds both.
pub inline fn Range.joined(self, other: Range) -> Range {
  Range { lowest: min(@lowest, other.lowest), highest: max(@highest, other.highest) }
}

// The narrowest range that holds `core`, and has a chance of at least `certain`. The portions
// mustn't overlap, unless each is one value. One counts only if it's wholly inside, and any chance
// that none of them has never does.
pub fn narrowest(format: Format, edit portions: [Portion], core: Range, certain: F64) -> Range {
  proved require format.can_spell(core.lowest) and format.can_spell(core.highest)
  proved require every portion in portions { portion.fits(format) }
  claim result.surrounds(core, format)
  claim every portion in portions { portion.fits(format) }

  sort_by_lowest(edit portions)

  // Adding up what's outside keeps the tiny chances that rounding would lose from a sum near 1.
  total = portions.sum(portion => portion.chance)
  allowed = (if total > 1.0 { 1.0 } else { total }) - certain
  var end = portions.size, outside = 0.0
  while end > 0 and portions[end - 1].highest > core.highest {
    if outside + portions[end - 1].chance > allowed { break }
    end -= 1
    outside += portions[end].chance
  }

  // Each portion that's given up at the bottom may have to be made up for at the top.
  var best = whole(format), best_outside = 0.0
  for first in portions {
    while outside > allowed and end < portions.size {
      outside -= portions[end].chance
      end += 1
    }

    if not (outside <= allowed) { break }
    top = if end > 0 { portions[end - 1].highest } else { core.highest }
    range = Range { lowest: min(first.lowest, core.lowest), highest: max(top, core.highest) }
    if width(range) < width(best) or (width(range) == width(best) and outside < best_outside) {
      (best, best_outside) = (range, outside)
    }

    if first.lowest >= core.lowest { break }
    outside += first.chance
  }

  best
}

inline fn width(range: Range) -> Int { Int(range.highest) - range.lowest }

// A Shell sort. `sort` allocates, and `sorted.sort_unstable` can't be proved for a record that has
// a float in it.
fn sort_by_lowest(edit portions: [Portion]) {
  claim is_permutation(portions, old portions)

  for gap in shell_gaps {
    for next in gap..portions.size {
      var at = next
      while at >= gap and portions[at - gap].lowest > portions[at].lowest {
        decreases at

        portions.swap(at - gap, at)
        at -= gap
      }
    }
  }
}
