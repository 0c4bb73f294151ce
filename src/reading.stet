// One word as it arrived, with the receiver's confidence in each bit.

import ./format { max_word_bits }

// The odds that a bit is right, in decibels: 0 is a coin toss, 10 is ten to one, and 30 is a
// thousand to one.
pub type Confidence = u8

const fair_level = 10

pub type WordBits = Int where 1 <= it <= max_word_bits

pub type ReadingError = wrong_bit_count(Int) | bits_outside_word | not_a_number(Int)

pub ReadingError is Shown {
  fn text(self) -> Text {
    match self {
      :wrong_bit_count(n) => "a reading has 1 to {max_word_bits} bits, not {n}"
      :bits_outside_word => "a bit is set beyond the end of the word"
      :not_a_number(bit) => "the log-likelihood ratio of bit {bit} isn't a number"
    }
  }
}

pub type Reading {
  pub readonly bits: u32,
  pub readonly size: WordBits,
  confidences: [Confidence; max_word_bits],
}

// `confidence[i]` goes with bit i, where bit 0 is the least significant.
pub fn Reading.new(bits: u32, confidence: [Confidence]) -> Reading fails ReadingError {
  claim succeeds == (1 <= confidence.size <= 32 and bits < 1 << confidence.size)
  claim if succeeds { result.bits == bits and result.confidence() == confidence }

  size = WordBits.of(confidence.size) else fail :wrong_bit_count(confidence.size)
  var reading = Reading.uniform(bits, size, 0)
  reading.confidences[..size].copy_from(confidence)
  reading
}

// For a receiver that has only one figure of quality for the whole word.
pub fn Reading.uniform(bits: u32, size: WordBits, confidence: Confidence) -> Reading
    fails ReadingError {
  claim succeeds == (bits < 1 << size)
  claim if succeeds { result.bits == bits and result.size == size }
  claim if succeeds {
    every level in result.confidence() { level == confidence }
  }

  if Int(bits) >> size != 0 { fail :bits_outside_word }
  var reading = Reading { ..Reading.lost(size), bits }
  reading.confidences[..size].fill(confidence)
  reading
}

// Stands in for a word that never arrived, so that the others keep their places in time. Its result
// is always doubtful.
pub fn Reading.lost(size: WordBits) -> Reading {
  claim result.size == size and every level in result.confidence() { level == 0 }

  Reading { bits: 0, size, confidences: [0; max_word_bits] }
}

const decibels_per_nat = 10.0 / F64(10).ln()

// From a demodulator's log-likelihood ratios, ln(P(0) / P(1)), least significant bit first.
pub fn Reading.from_llrs(llrs: [F64]) -> Reading fails ReadingError {
  claim succeeds == (1 <= llrs.size <= 32 and every llr in llrs { not llr.is_nan() })
  claim if succeeds { result.size == llrs.size and result.bits < 1 << llrs.size }
  claim if succeeds {
    every bit, llr in llrs { (result.bits >> bit) % 2 == Int(llr < 0.0) }
  }

  size = WordBits.of(llrs.size) else fail :wrong_bit_count(llrs.size)
  var reading = Reading.lost(size)
  for bit, llr in llrs {
    invariant every done in 0..bit { (reading.bits >> done) % 2 == Int(llrs[done] < 0.0) }

    if llr.is_nan() { fail :not_a_number(bit) }
    prove every other in 0..=bit {
      ((reading.bits | (u32(llr < 0.0) << bit)) >> other) % 2 == Int(llrs[other] < 0.0)
    } by {
      sets_only_one_bit(reading.bits, bit, llr < 0.0, other)
    }

    reading.bits |= u32(llr < 0.0) << bit

    // Odds beyond 255 dB, even infinite ones, are as good as certain.
    reading.confidences[bit] = u8((llr.abs() * decibels_per_nat).round().to_int_clamped(0, 255))
  }

  reading
}

proof fn sets_only_one_bit(bits: u32, bit: Int, is_set: Bool, other: Int) {
  require 0 <= other <= bit < 32 and bits < 1 << bit
  claim ((bits | (u32(is_set) << bit)) >> other) % 2
    == if other == bit { u32(is_set) } else { (bits >> other) % 2 } by bits
}

pub fn Reading.confidence(self) -> [Confidence] {
  claim result.size == @size

  @confidences[..@size]
}

// Whether every bit has at least this confidence.
pub fn Reading.is_confident(self, at_least: Confidence) -> Bool {
  claim result == every bit in 0..@size { @confidence()[bit] >= at_least }

  @confidence().all(confidence => confidence >= at_least)
}

// Whether no bit has any confidence, so that the word says nothing, whatever it spells.
internal fn Reading.is_lost(self) -> Bool {
  claim result == every bit in 0..@size { @confidence()[bit] == 0 }

  @confidence().all(confidence => confidence == 0)
}

// Whether its bits fall short of a fair confidence by more, in all, than two unknown bits would.
// Such a word can fit more values than a search has room for.
internal fn Reading.is_weak(self) -> Bool {
  @confidence().sum(confidence => max(fair_level - Int(confidence), 0)) > 2 * fair_level
}
