// The last word on each reading. The search only proposes a value, so the promises about what is
// changed and how it's marked hold whatever the search does.

import ./decoded { Decoded }
import ./format { Format }
import ./model { Model }
import ./range as ranges
import ./reading { Confidence, Reading }

pub type Mark =
  // The bits passed parity, and the value is the one that they spell.
  | received
  // The word was damaged, and the decoder is sure enough of the value. If only check bits were
  // hit, that's still the value that the data bits spell.
  | repaired
  // The value is a best guess, which may or may not be what the bits spell. Or it's what they
  // spell, kept against the best guess because a neighboring reading bears it out. A lost reading
  // is always doubtful, however certain the guess.
  | doubtful

// What the search thinks was sent.
pub data Estimate {
  value: i32,
  certainty: F64,
  // The chance that it was the value that the bits spell.
  spelled_certainty: F64,
}

// The readings just before and just after one, if they've arrived.
pub data Neighbors { before: Reading?, after: Reading? }

// A reading that passes parity is sound with this confidence in every bit, even if it isn't
// trusted.
const sound_level: Confidence = 15

pub type Chance = F64 where 0.0 <= it <= 1.0

// A bit with no confidence says nothing, so it can't count as confident.
pub type ConfidentLevel = Confidence where it >= 1

pub data Thresholds {
  // A reading is confidently received if every bit has at least this confidence.
  confident: ConfidentLevel = 30,
  // Any other reading is doubtful if the certainty of its value is less than this.
  certain: Chance = 0.99,
}

// Whether a reading has to be believed, however surprising its temperature.
pub fn is_trusted(format: Format, thresholds: Thresholds, reading: Reading) -> Bool {
  spec is_confident = every level in reading.confidence() { level >= thresholds.confident }

  claim result == (is_confident and format.passes_parity(reading.bits))

  reading.is_confident(thresholds.confident) and format.passes_parity(reading.bits)
}

fn is_sound(format: Format, thresholds: Thresholds, reading: Reading) -> Bool {
  reading.is_confident(min(sound_level, thresholds.confident))
    and format.passes_parity(reading.bits)
}

fn is_borne_out(
  format: Format,
  thresholds: Thresholds,
  model: Model,
  reading: Reading,
  neighbors: Neighbors,
) -> Bool {
  is_sound(format, thresholds, reading) and [neighbors.before, neighbors.after].any(neighbor => {
    neighbor is some(other)
      and is_sound(format, thresholds, other)
      and not model.is_jump(Int(format.value_of(other.bits)) - format.value_of(reading.bits))
  })
}

// Whether a result's value, mark and certainty tell the truth about the word that arrived.
pub spec fn has_fair_verdict(format: Format, thresholds: Thresholds, decoded: Decoded) -> Bool {
  arrived = decoded.original
  is_unchanged = decoded.value == format.value_of(arrived.bits)
  passes = format.passes_parity(arrived.bits)
  is_confident = every bit in 0..arrived.size { arrived.confidence()[bit] >= thresholds.confident }

  (if is_confident and passes { is_unchanged and decoded.mark is :received })
    and (if is_confident and passes { decoded.certainty == 1.0 })
    and (if not is_unchanged { decoded.mark is :repaired | :doubtful })
    and (if decoded.mark is :received { passes })
    and (if decoded.mark is :repaired { not (is_unchanged and passes and arrived.is_confident(1)) })
    and 0.0 <= decoded.certainty <= 1.0
    and admits_guessing(thresholds, decoded)
}

// Nobody takes a guess for a measurement.
spec fn admits_guessing(thresholds: Thresholds, decoded: Decoded) -> Bool {
  arrived = decoded.original
  has_every_bit = every bit in 0..arrived.size { arrived.confidence()[bit] > 0 }

  (if decoded.mark is not :doubtful { decoded.certainty >= thresholds.certain })
    and (if decoded.mark is :received { has_every_bit })
    and (if decoded.mark is :received | :repaired { has_any_bit(arrived) })
}

// Whether anything at all was measured.
pub spec fn has_any_bit(reading: Reading) -> Bool {
  any bit in 0..reading.size { reading.confidence()[bit] > 0 }
}

// Whether this value would move a borne-out reading by more than twice the usual step.
pub spec fn hides_event(
  format: Format,
  thresholds: Thresholds,
  model: Model,
  reading: Reading,
  neighbors: Neighbors,
  value: Int,
) -> Bool {
  (value - format.value_of(reading.bits)).abs() > 2 * model.usual_step
    and (bears_out(format, thresholds, model, neighbors.before, reading)
      or bears_out(format, thresholds, model, neighbors.after, reading))
}

// Whether a neighbor that has arrived bears a reading out: both are sound, and they nearly agree.
spec fn bears_out(
  format: Format,
  thresholds: Thresholds,
  model: Model,
  neighbor: Reading?,
  reading: Reading,
) -> Bool {
  other = neighbor else return false
  step = Int(format.value_of(other.bits)) - format.value_of(reading.bits)
  counts_as_sound(format, thresholds, reading)
    and counts_as_sound(format, thresholds, other)
    and step.abs() <= 2 * model.usual_step
}

spec fn counts_as_sound(format: Format, thresholds: Thresholds, reading: Reading) -> Bool {
  format.passes_parity(reading.bits)
    and (reading.is_confident(15) or reading.is_confident(thresholds.confident))
}

// An untrusted reading gets the search's answer, unless that would hide an event. Then it keeps its
// value, and is doubtful.
pub spec fn follows_guess(
  format: Format,
  thresholds: Thresholds,
  model: Model,
  neighbors: Neighbors,
  guess: Estimate,
  decoded: Decoded,
) -> Bool {
  opaque

  if is_trusted(format, thresholds, decoded.original) { return true }
  if hides_event(format, thresholds, model, decoded.original, neighbors, guess.value) {
    decoded.value == format.value_of(decoded.original.bits)
      and decoded.mark is :doubtful
      and has_certainty(decoded, guess.spelled_certainty)
  } else {
    decoded.value == guess.value
      and has_certainty(decoded, guess.certainty)
      and (if has_any_bit(decoded.original) and thresholds.certain <= guess.certainty <= 1.0 {
        decoded.mark is not :doubtful
      })
  }
}

// The search's figure is passed on untouched. If it isn't a chance at all, the search has broken
// down, and nothing is vouched for.
spec fn has_certainty(decoded: Decoded, figure: F64) -> Bool {
  if 0.0 <= figure <= 1.0 {
    identical(decoded.certainty, figure)
  } else {
    decoded.certainty == 0.0 and decoded.mark is :doubtful
  }
}

// Decides a result's value, mark and certainty. Neither its range nor the cell's limits have any
// say in those, so the caller adds the range and the standing afterward.
pub fn judge(
  format: Format,
  thresholds: Thresholds,
  model: Model,
  original: Reading,
  neighbors: Neighbors,
  estimate: Estimate,
) -> Decoded {
  claim result.original == original
  claim has_fair_verdict(format, thresholds, result)
  claim if format.can_spell(estimate.value) { format.can_spell(result.value) }
  claim not hides_event(format, thresholds, model, original, neighbors, result.value)
  claim follows_guess(format, thresholds, model, neighbors, estimate, result)
  claim if result.certainty == 1.0 and result.mark is not :doubtful {
    is_trusted(format, thresholds, original) or estimate.certainty == 1.0
  }

  spelled = format.value_of(original.bits)
  if is_trusted(format, thresholds, original) {
    return bare_result(original, spelled, :received, certainty: 1.0)
  }

  // The search can take a short event for the same damage twice running. The bits can't settle
  // which it was, so it stays in the record for someone to look at.
  if model.is_jump(Int(estimate.value) - spelled)
      and is_borne_out(format, thresholds, model, original, neighbors) {
    return bare_result(original, spelled, :doubtful, Chance.of(estimate.spelled_certainty) else 0.0)
  }

  // No input is known to get here with a NaN, but no proof follows the search's rounding.
  certainty = Chance.of(estimate.certainty)
    else return bare_result(original, estimate.value, :doubtful, certainty: 0.0)

  // However well the model predicts a lost reading, nothing was measured.
  mark: Mark = if certainty < thresholds.certain or original.is_lost() {
    :doubtful
  } else if estimate.value == spelled
      and format.passes_parity(original.bits)
      and original.is_confident(1) {
    :received
  } else {
    :repaired
  }

  bare_result(original, estimate.value, mark, certainty)
}

inline fn bare_result(original: Reading, value: i32, mark: Mark, certainty: F64) -> Decoded {
  Decoded { value, mark, certainty, original, range: ranges.only(value), standing: :unsure }
}
