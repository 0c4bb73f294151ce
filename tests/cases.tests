// Readings and helpers for tests of ranges and limits, with twelve data bits and one even parity
// bit.

import cellmend { Decoder, Format, Limits, Model, Options, Outcome, Reading, Report }

pub const twelve_bits = Format.even_parity(12)
pub const lost = Reading.lost(13)

pub fn untrained() -> Frozen<Model> { Model.untrained(1) }

fn word_of(value: Int) -> u32 {
  twelve_bits.encode(value) else panic("the value is in range")
}

pub fn intact(values: [Int], confidence: u8 = 40) -> List<Reading> {
  values.map(value => Reading.uniform(word_of(value), 13, confidence))
}

// The right word for a value, with no confidence in the `unknown` bits and 40 dB in the rest.
pub fn blurred(value: Int, unknown: u32) -> Reading {
  Reading.new(word_of(value), List.filled_by(13, bit => u8(40 * (~(unknown >> bit) & 1))))
}

// The event, with five readings of 400 before it and five after.
pub fn amid_calm(event: [Reading]) -> List<Reading> { intact([400; 5]) + event + intact([400; 5]) }

// The word for 400, with one weak bit flipped so that it spells 912.
pub fn false_spike() -> Reading {
  var confidence = [u8(40); 13]
  confidence[10] = 3
  Reading.new(word_of(400) ^ (1 << 10), confidence)
}

// The word for 400, which might as well be the one for 401.
pub fn either_400_or_401() -> Reading {
  var confidence = [u8(40); 13]
  confidence[..2].fill(0)
  Reading.new(word_of(400), confidence)
}

pub fn up_to(upper: Int, allowance: Size = 0) -> Options {
  Options { limits: Limits.new(upper: upper), allowance }
}

pub fn push_all(edit decoder: Decoder, readings: [Reading]) {
  for reading in readings { _ = decoder.push(reading) }
}

pub fn drain_all(edit decoder: Decoder) {
  while decoder.drain() is not none {}
}

pub fn counts(report: Report) -> (Int, Int, Int, Int) {
  (report.within, report.above, report.below, report.unsure)
}

// The outcome, the first breach and the first concern.
pub fn findings(report: Report) -> (Outcome, Int?, Int?) {
  (report.outcome, report.first_breach, report.first_concern)
}
