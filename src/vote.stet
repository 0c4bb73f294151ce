// A bit-by-bit vote among a few readings. Noise hits other bits in each of them, so together they
// can spell a level that's just one of many explanations for any one alone.

import ./format { max_word_bits }
import ./reading { Reading }

pub type Vote {
  // A reading counts for this much of the one after it.
  fading: F64,
  // For each bit, the confidence in a one less the confidence in a zero.
  margins: [F64; max_word_bits],
}

// By default it fades just enough that a new level wins a tie with an old.
pub fn Vote.new(fading: F64 = 0.9) -> Vote { Vote { fading, margins: [0.0; max_word_bits] } }

// Counts a reading that's newer than those so far.
pub fn Vote.add(edit self, reading: Reading) {
  for bit, confidence in reading.confidence() {
    sign = 2 * Int((reading.bits >> bit) & 1) - 1
    @margins[bit] = @fading * @margins[bit] + F64(sign * confidence)
  }
}

// How many decibels a bit wins by.
pub fn Vote.margin_of(self, bit: Int) -> F64 {
  proved require 0 <= bit < max_word_bits

  @margins[bit].abs()
}

// The winning bits, which needn't pass parity.
pub fn Vote.word(self) -> u32 {
  var word: u32 = 0
  for bit, margin in @margins { word |= u32(margin > 0.0) << bit }
  word
}
