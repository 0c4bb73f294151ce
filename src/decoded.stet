// A result as it leaves the package: the verdict on a reading, where its true value lies, and how
// that stands against the cell's limits.

import ./format { Format }
import ./limits { Limits, Standing }
import ./range as ranges { Range }
import ./reading { Reading }
import ./spread { Spread }
import ./trellis { Trellis }
import ./verdict { Chance, Estimate, Mark, Thresholds, has_any_bit, is_trusted }

pub data Decoded {
  // The temperature, in the sensor's own counts.
  value: i32,
  mark: Mark,
  // The decoder's estimate of the chance that the value is right, from 0 to 1.
  certainty: F64,
  original: Reading,
  // Where the true value lies. It's the value alone, unless the result is doubtful.
  range: Range,
  standing: Standing,
}

// The range for a verdict on the estimate that the trellis has just given, for this age.
pub fn range_of(
  judged: Decoded,
  guess: Estimate,
  certain: Chance,
  trellis: Trellis,
  age: Size,
  edit spread: Spread,
) -> Range {
  proved require age <= trellis.delay
  proved require (spread.format(), spread.max_candidates())
    == (trellis.format(), trellis.max_candidates())
  proved require trellis.format().can_spell(judged.value)
    and trellis.format().can_spell(guess.value)
  claim (spread.format(), spread.max_candidates()) == (trellis.format(), trellis.max_candidates())
  claim result.surrounds(ranges.only(judged.value), trellis.format())
  claim if judged.mark is :doubtful {
    result.has(guess.value)
  } else {
    result.lowest == result.highest
  }

  claim if judged.mark is :doubtful and (certain == 1.0 or not has_any_bit(judged.original)) {
    result == ranges.whole(trellis.format())
  }

  if judged.mark is not :doubtful { return ranges.only(judged.value) }

  // Every value has some chance, even where it's too small for an F64 to show.
  if judged.original.is_lost() or certain == 1.0 { return ranges.whole(trellis.format()) }

  // The two values differ if the rule for short jumps kept one against the guess.
  trellis.range(age, ranges.between(judged.value, guess.value), certain, edit spread)
}

pub inline fn standing_of(decoded: Decoded, limits: Limits) -> Standing {
  claim if decoded.range.lowest <= decoded.range.highest {
    Decoded { ..decoded, standing: result }.has_fair_standing(limits)
  }

  // A sensor that has gone silent mustn't pass a test, however wide the limits are.
  if decoded.original.is_lost() { :unsure } else { limits.standing_of(decoded.range) }
}

pub spec fn Decoded.has_fair_range(self, format: Format, thresholds: Thresholds) -> Bool {
  Range { lowest, highest } = @range

  // Any value has some chance, unless the reading has to be believed.
  needs_every_value = thresholds.certain == 1.0 and not is_trusted(format, thresholds, @original)

  format.min_value() <= lowest <= @value <= highest <= format.max_value()
    and (if @mark is not :doubtful { lowest == highest })
    and (if needs_every_value or not has_any_bit(@original) {
      lowest == format.min_value() and highest == format.max_value()
    })
}

// Whether the standing is what each value in the range would have, if they all agree.
pub spec fn Decoded.has_fair_standing(self, limits: Limits) -> Bool {
  (lowest, end) = (Int(@range.lowest), @range.highest + 1)
  is_above = every value in lowest..end { limits.is_exceeded_by(value) }
  is_below = every value in lowest..end { limits.is_undercut_by(value) }
  is_within = every value in lowest..end {
    not limits.is_exceeded_by(value) and not limits.is_undercut_by(value)
  }

  if not has_any_bit(@original) { return @standing is :unsure }
  (@standing is :within) == is_within
    and (@standing is :above) == is_above
    and (@standing is :below) == is_below
}

// A value that was kept against the search's best guess is doubtful, so its range has both.
pub spec fn allows_for_guess(decoded: Decoded, guess: Estimate) -> Bool {
  if decoded.mark is :doubtful { decoded.range.lowest <= guess.value <= decoded.range.highest }
}
