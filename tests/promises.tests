// The promises of SPEC.md, on arbitrary formats, models and readings. They're proved for calls that
// return, so this is mostly here to show that every call does.

import cellmend { Check, CheckBits, DataBits, Decoded, Decoder, Format, Model, Options, Reading }

type Action = soft(u32, [u8; 32]) | uniform(u32, u8) | valid(u32, u8) | drain

fn low_bits(bits: u32, count: Int) -> u32 { u32(Int(bits) % (1 << count)) }

// Parity and values are worked out here a bit at a time, with none of the package's code.
fn is_set(bits: u32, bit: Int) -> Bool { (bits >> bit) & 1 == 1 }

fn check_field(format: Format, word: u32) -> u32 {
  var field: u32 = 0
  for i, check in format.checks {
    var ones = Int(check.is_odd)
    for bit in 0..format.data_bits {
      ones += Int(is_set(check.covers, bit) and is_set(word, format.check_bits + bit))
    }

    field |= u32(ones % 2) << i
  }

  field
}

fn spelled(format: Format, word: u32) -> Int {
  var value = 0
  for bit in 0..format.data_bits {
    sign = if format.is_signed and bit == format.data_bits - 1 { -1 } else { 1 }
    if is_set(word, format.check_bits + bit) { value += sign * (1 << bit) }
  }

  value
}

fn reading_for(format: Format, action: Action) -> Reading? {
  size = format.word_bits()
  match action {
    :soft(bits, confidence) => Reading.new(low_bits(bits, size), confidence[..size])
    :uniform(bits, confidence) => Reading.uniform(low_bits(bits, size), size, confidence)
    :valid(bits, confidence) => {
      word = low_bits(bits, format.data_bits) << format.check_bits
      Reading.uniform(word | check_field(format, word), size, confidence)
    }
    :drain => none
  }
}

test "the promises hold whatever arrives" (
  width: DataBits,
  check_bits: CheckBits,
  checks: [Check; 8],
  is_signed: Bool,
  log: List<i32>,
  options: Options,
  actions: List<Action>,
) {
  data_bits = min(width, 32 - check_bits)
  fitted =
    checks[..check_bits].map(check => Check { ..check, covers: low_bits(check.covers, data_bits) })
  format = Format.new(data_bits, fitted, is_signed)
  var decoder = Decoder.new(format, Model.learn([log, [0, 0]]), options)
  var pushed = List<Reading>(), results = List<Decoded>()
  for action in actions {
    outcome = if reading_for(format, action) is some(reading) {
      pushed.push(reading)
      decoder.push(reading)
    } else {
      decoder.drain()
    }

    if outcome is some(one) { results.push(one) }
    expect pushed.size - results.size <= options.delay
  }

  while decoder.drain() is some(one) { results.push(one) }
  expect results.map(one => one.original) == pushed
  for one in results {
    word = one.original.bits
    passes = low_bits(word, check_bits) == check_field(format, word)
    is_confident = one.original.confidence().all(level => level >= options.thresholds.confident)
    expect one.mark is :received or not (passes and is_confident)
    expect one.mark is not :received or (passes and one.value == spelled(format, word))
    expect format.min_value() <= one.value <= format.max_value()
    expect 0.0 <= one.certainty <= 1.0
  }
}
