// Readings and helpers that all the tests share. Unless a format is given, a word has twelve data
// bits and one even parity bit, which is bit 0.

import cellmend {
  Decoded, Decoder, Format, Limits, Mark, Model, Options, Outcome, Reading, Report, Standing,
}

pub const twelve_bits = Format.even_parity(12)
pub const lost = Reading.lost(13)

pub fn untrained() -> Frozen<Model> { Model.untrained(1) }

pub fn word_of(value: Int, format: Format = twelve_bits) -> u32 {
  format.encode(value) else panic("the value is in range")
}

// A value as it arrives with this confidence in every bit, and the `flipped` bits wrong.
pub fn sent(
  value: Int,
  confidence: u8 = 40,
  flipped: u32 = 0,
  format: Format = twelve_bits,
) -> Reading {
  Reading.uniform(word_of(value, format) ^ flipped, format.word_bits(), confidence)
}

// The right word for each value.
pub fn intact(values: [Int], confidence: u8 = 40, format: Format = twelve_bits) -> List<Reading> {
  values.map(value => sent(value, confidence, format: format))
}

// The same word, with this confidence in some of its bits.
pub fn with_confidence(reading: Reading, confidence: u8, bits: u32) -> Reading {
  Reading.new(reading.bits, List.filled_by(reading.size, bit => {
    if (bits >> bit) & 1 == 1 { confidence } else { reading.confidence()[bit] }
  }))
}

// The right word for a value, with no confidence in the `unknown` bits and 40 dB in the rest.
pub fn blurred(value: Int, unknown: u32, format: Format = twelve_bits) -> Reading {
  with_confidence(sent(value, format: format), 0, bits: unknown)
}

// The word for 400, with one weak bit flipped so that it spells 912.
pub fn false_spike() -> Reading {
  with_confidence(sent(400, flipped: 1 << 10), 3, bits: 1 << 10)
}

// The event, with five calm readings before it and five after.
pub fn amid_calm(event: [Reading], calm: Reading = sent(400)) -> List<Reading> {
  List.filled(5, calm) + event + List.filled(5, calm)
}

pub fn up_to(upper: Int, allowance: Size = 0) -> Options {
  Options { limits: Limits.new(upper: upper), allowance }
}

// Each of these three returns the results that came out.
pub fn push_all(edit decoder: Decoder, readings: [Reading]) -> List<Decoded> {
  var results = List<Decoded>()
  for reading in readings {
    if decoder.push(reading) is some(one) { results.push(one) }
  }

  results
}

pub fn drain_all(edit decoder: Decoder) -> List<Decoded> {
  var results = List<Decoded>()
  while decoder.drain() is some(one) { results.push(one) }
  results
}

pub fn push_and_drain(edit decoder: Decoder, readings: [Reading]) -> List<Decoded> {
  pushed_out = push_all(edit decoder, readings)
  pushed_out + drain_all(edit decoder)
}

pub fn shown(results: [Decoded]) -> List<(i32, Mark)> { results.map(one => (one.value, one.mark)) }

pub fn standings(results: [Decoded]) -> List<Standing> { results.map(one => one.standing) }

pub fn without_standing(outcome: Decoded?) -> Decoded? {
  outcome.map(one => Decoded { ..one, standing: :unsure })
}

// The event's results, from those of `amid_calm`. The ten calm ones have to be 400, and received.
pub fn event_results(results: [Decoded]) -> List<Decoded> {
  calm = List.filled(5, (i32(400), Mark.received))
  expect shown(results.first_items(5)) == calm and shown(results.last_items(5)) == calm
  results[5..results.size - 5]
}

pub fn counts(report: Report) -> (Int, Int, Int, Int) {
  (report.within, report.above, report.below, report.unsure)
}

// The outcome, the first breach and the first concern.
pub fn findings(report: Report) -> (Outcome, Int?, Int?) {
  (report.outcome, report.first_breach, report.first_concern)
}
