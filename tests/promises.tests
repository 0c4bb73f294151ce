// The rules that must always hold, on arbitrary formats, models and readings. They're proved too,
// and these tests state them a second time, without the claims' helpers.

import random { Rng }

import cellmend {
  Check, CheckBits, DataBits, Decoded, Decoder, Format, Limits, Model, Options, Reading, Standing,
}
import /src/trellis { Trellis }
import ./cases { drain_all, without_standing }

type Action = soft(u32, [u8; 32]) | uniform(u32, u8) | valid(u32, u8) | lost(u32) | drain

fn low_bits(bits: u32, count: Int) -> u32 { u32(Int(bits) % (1 << count)) }

// Parity and values are worked out here a bit at a time, with none of the package's code.
fn is_set(bits: u32, bit: Int) -> Bool { (bits >> bit) & 1 == 1 }

fn check_field(format: Format, word: u32) -> u32 {
  var field: u32 = 0
  for i, check in format.checks {
    var ones = Int(check.is_odd)
    for bit in 0..format.data_bits {
      ones += Int(is_set(check.covers, bit) and is_set(word, format.check_bits + bit))
    }

    field |= u32(ones % 2) << i
  }

  field
}

fn passes_parity(format: Format, word: u32) -> Bool {
  low_bits(word, format.check_bits) == check_field(format, word)
}

fn spelled(format: Format, word: u32) -> Int {
  var value = 0
  for bit in 0..format.data_bits {
    sign = if format.is_signed and bit == format.data_bits - 1 { -1 } else { 1 }
    if is_set(word, format.check_bits + bit) { value += sign * (1 << bit) }
  }

  value
}

fn reading_for(format: Format, action: Action) -> Reading? {
  size = format.word_bits()
  match action {
    :soft(bits, confidence) => Reading.new(low_bits(bits, size), confidence[..size])
    :uniform(bits, confidence) => Reading.uniform(low_bits(bits, size), size, confidence)
    :valid(bits, confidence) => {
      word = low_bits(bits, format.data_bits) << format.check_bits
      Reading.uniform(word | check_field(format, word), size, confidence)
    }
    :lost(bits) => Reading.uniform(low_bits(bits, size), size, 0)
    :drain => none
  }
}

fn is_lost(reading: Reading) -> Bool { reading.confidence().all(level => level == 0) }

fn standing_of(one: Decoded, limits: Limits) -> Standing {
  sides: List<Standing> = [one.range.lowest, one.range.highest].map(value => {
    if limits.upper is some(upper) and value > upper { return Standing.above }
    if limits.lower is some(lower) and value < lower { Standing.below } else { Standing.within }
  })

  if sides[0] == sides[1] and not is_lost(one.original) { sides[0] } else { :unsure }
}

data Layout { width: DataBits, check_bits: CheckBits, checks: [Check; 8], is_signed: Bool }

fn format_for(layout: Layout) -> Format {
  data_bits = min(layout.width, 32 - layout.check_bits)
  checks = layout.checks[..layout.check_bits]
  fitted = checks.map(check => Check { ..check, covers: low_bits(check.covers, data_bits) })
  Format.new(data_bits, fitted, layout.is_signed)
}

test "the promises hold whatever arrives" (
  layout: Layout,
  log: List<i32>,
  options: Options,
  actions: List<Action>,
) {
  format = format_for(layout)
  var decoder = Decoder.new(format, Model.learn([log, [0, 0]]), options)
  var pushed = List<Reading>(), results = List<Decoded>()
  for action in actions {
    outcome = if reading_for(format, action) is some(reading) {
      pushed.push(reading)
      decoder.push(reading)
    } else {
      decoder.drain()
    }

    if outcome is some(one) { results.push(one) }
    expect pushed.size - results.size <= options.delay
  }

  results += drain_all(edit decoder)
  expect results.map(one => one.original) == pushed
  for one in results {
    word = one.original.bits
    passes = passes_parity(format, word)
    is_confident = one.original.confidence().all(level => level >= options.thresholds.confident)
    expect one.mark is :received or not (passes and is_confident)
    expect one.mark is not :received or (passes and one.value == spelled(format, word))
    expect one.mark is :doubtful or not is_lost(one.original)
    expect format.min_value() <= one.value <= format.max_value()

    (lowest, highest) = (one.range.lowest, one.range.highest)
    expect format.min_value() <= lowest <= one.value <= highest <= format.max_value()
    expect one.mark is :doubtful or lowest == highest
    if is_lost(one.original) { expect Int(highest) - lowest + 1 == 1 << format.data_bits }
    expect one.standing == standing_of(one, options.limits)

    // Exactly 0 is what the verdict gives if the search's own figure is a NaN or out of range.
    expect 0.0 < one.certainty <= 1.0
  }
}

// Short stays at a few levels, with steps and confidences on both sides of the rule's limits. Now
// and then a word is lost, or all but lost.
fn short_events(edit rng: Rng, format: Format, reach: Int, confident: u8) -> List<Reading> {
  home = rng.between(format.min_value(), format.max_value())
  var level = home
  List.filled_by(40, _ => {
    if rng.chance(0.4) {
      level = if level == home { home ^ (1 << rng.below(format.data_bits)) } else { home }
    }

    value = level + [0, 0, 0, 1, reach, reach + 1][rng.below(6)]
    word = low_bits(u32.wrap(value), format.data_bits) << format.check_bits
    damage = u32(rng.chance(0.1)) << rng.below(format.word_bits())
    var confidence = List.filled(format.word_bits(), [15, 15, 20, confident][rng.below(4)])
    if rng.chance(0.2) { confidence[rng.below(confidence.size)] -= 1 }
    if rng.chance(0.1) {
      confidence.fill(0)
      confidence[rng.below(confidence.size)] = u8(rng.below(2))
    }

    Reading.new((word | check_field(format, word)) ^ damage, confidence)
  })
}

fn is_trusted(format: Format, options: Options, reading: Reading) -> Bool {
  passes_parity(format, reading.bits)
    and reading.confidence().all(level => level >= options.thresholds.confident)
}

fn is_sound(format: Format, options: Options, reading: Reading) -> Bool {
  is_trusted(format, options, reading)
    or (passes_parity(format, reading.bits) and reading.confidence().all(level => level >= 15))
}

fn is_borne_out(format: Format, options: Options, reach: Int, arrived: [Reading], at: Int) -> Bool {
  is_sound(format, options, arrived[at]) and [at - 1, at + 1].any(beside => {
    arrived.get(beside) is some(other)
      and is_sound(format, options, other)
      and (spelled(format, other.bits) - spelled(format, arrived[at].bits)).abs() <= reach
  })
}

test "a reading that its neighbor bears out is never moved far, and the search decides the rest" (
  layout: Layout,
  usual_step: u8,
  options: Options,
  seed: Int,
) {
  (format, model) = (format_for(layout), Model.untrained(usual_step))
  reach = 2 * model.usual_step
  var rng = random.new(seed), decoder = Decoder.new(format, model, options)
  readings = short_events(edit rng, format, reach, options.thresholds.confident)

  // This trellis sees the same readings, and knows nothing of the rule.
  var trellis = Trellis.new(format, model, options.delay, options.candidates), at = 0
  for newest, reading in readings {
    if is_trusted(format, options, reading) {
      trellis.add_known(i32(spelled(format, reading.bits)))
    } else {
      trellis.add_noisy(reading)
    }

    var results = List<Decoded>()
    if decoder.push(reading) is some(one) { results.push(one) }
    while newest == readings.size - 1 or rng.chance(0.2) {
      results.push(decoder.drain() else break)
    }

    for one in results {
      value = i32(spelled(format, readings[at].bits))
      guess = trellis.estimate(newest - at, value)
      if is_trusted(format, options, readings[at]) {
        expect (one.value, one.mark, one.certainty) == (value, :received, 1.0)
      } else if is_borne_out(format, options, reach, readings[..newest + 1], at)
          and (Int(guess.value) - value).abs() > reach {
        expect (one.value, one.mark, one.certainty) == (value, :doubtful, guess.spelled_certainty)
        expect 0.0 <= one.certainty <= 0.5
        expect one.range.lowest <= guess.value <= one.range.highest
      } else {
        expect (one.value, one.certainty) == (guess.value, guess.certainty)
        expect (one.mark is :doubtful)
          == (is_lost(readings[at]) or guess.certainty < options.thresholds.certain)
      }

      at += 1
    }
  }
}

type FewActions = List<Action> where it.size <= 32

test "a result that only lost readings follow is what a drain would have given" (
  layout: Layout,
  options: Options,
  actions: FewActions,
  lost_bits: [u32; 6],
) {
  (format, model) = (format_for(layout), Model.untrained(1))
  heard = actions.filter_map(action => reading_for(format, action))
  gap = lost_bits[..each(1, 6)].filter_map(bits => reading_for(format, :lost(bits)))
  with_gap = cellmend.decode(format, model, heard + gap, options)
  expect with_gap[..heard.size] == cellmend.decode(format, model, heard, options)
}

test "limits change nothing about a result but its standing, nor when it comes out" (
  layout: Layout,
  options: Options,
  actions: FewActions,
) {
  (format, model) = (format_for(layout), Model.untrained(1))
  var limited = Decoder.new(format, model, options)
  var free = Decoder.new(format, model, Options { ..options, limits: Limits.new() })
  for action in actions + List.filled(actions.size, Action.drain) {
    (one, other) = if reading_for(format, action) is some(reading) {
      (limited.push(reading), free.push(reading))
    } else {
      (limited.drain(), free.drain())
    }

    expect without_standing(one) == without_standing(other)
  }
}
