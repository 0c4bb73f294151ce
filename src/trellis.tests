import random { Rng }

import /tests/cases { blurred, sent, with_confidence, word_of }
import ./habits { Habit }
import ./plain
import ./range

fn through_noise(edit rng: Rng, format: Format, value: Int) -> Reading {
  word = word_of(value, format)
  noise = 0.3 + 0.5 * rng.float()
  Reading.from_llrs(List.filled_by(format.word_bits(), bit => {
    voltage = 1.0 - 2.0 * F64((word >> bit) & 1) + noise * rng.normal()
    2.0 * voltage / (noise * noise)
  }))
}

// A wandering value with the odd jump, received through heavy Gaussian noise.
fn noisy_walk(format: Format, count: Size, seed: Int) -> List<Reading> {
  var rng = random.new(seed), value = 0, readings = List<Reading>()
  for _ in 0..count {
    step = if rng.chance(0.05) { rng.between(-20, 20) } else { rng.between(-1, 1) }
    value = (value + step).clamp(format.min_value(), format.max_value())
    readings.push(through_noise(edit rng, format, value))
  }

  readings
}

test "a few candidates give nearly the answers of the full search" {
  format = Format.crc(5, each(0b11, 0b111), is_signed: true)
  model = Model.untrained(1)
  delay = each(0, 3)
  var total_error = 0.0, count = 0
  for seed in 0..12 {
    readings = noisy_walk(format, 14, seed)
    var trellis = Trellis.new(format, model, u8(delay), 8)
    for newest, reading in readings {
      trellis.add_noisy(reading)
      if newest < delay { continue }
      spelled = format.value_of(readings[newest - delay].bits)
      estimate = trellis.estimate(delay, spelled)
      exact = plain.smoothed_chances(format, model, readings[..newest + 1], newest - delay)
      chance = exact[estimate.value - format.min_value()]
      expect exact.all(other => other < chance + 0.05)
      if estimate.certainty >= 0.99 { expect chance >= 0.98 }
      total_error += (estimate.certainty - chance).abs()
      count += 1
    }
  }

  expect total_error / F64(count) < 0.01
}

test "with a learned trend, twelve candidates of 256 give nearly the answers of the full search" {
  set_time_limit(120s)
  format = Format.even_parity(8, is_signed: true)
  habit = each(Habit.all)
  model = habit.model()
  delay = each(0, 3)
  var rng = random.new(1), total_error = 0.0, count = 0, not_best = 0, too_sure = 0
  for run in 0..60 {
    var truth = habit.values(edit rng, 10, start: rng.between(-40, 40))
    jump = i32(run % 2 * rng.between(-40, 40))
    for edit value in truth[5..] { value += jump }
    readings = truth.map(value => through_noise(edit rng, format, value))
    var trellis = Trellis.new(format, model, u8(delay), 12)
    for newest, reading in readings {
      trellis.add_noisy(reading)
      if newest < delay { continue }
      estimate = trellis.estimate(delay, format.value_of(readings[newest - delay].bits))
      exact = plain.smoothed_chances(format, model, readings[..newest + 1], newest - delay)
      chance = exact[estimate.value - format.min_value()]
      not_best += Int(exact.any(other => other >= chance + 0.05))
      too_sure += Int(estimate.certainty >= 0.99 and chance < 0.98)
      total_error += (estimate.certainty - chance).abs()
      count += 1
    }
  }

  expect total_error / F64(count) < 0.01

  // Beside a jump, later readings can favor a value that has already been left out.
  expect not_best <= count / 100 and too_sure <= count / 100
}

test "a short jump's spelled value has about the chance that the full search gives it" {
  format = Format.even_parity(7)
  model = Model.untrained(1)
  confidence = each(6..=29)
  readings = [10, 10, 10, 74, 74, 10, 10].map(value => sent(value, u8(confidence), format: format))
  var trellis = Trellis.new(format, model, 3, 12)
  for reading in readings { trellis.add_noisy(reading) }
  estimate = trellis.estimate(3, spelled: 74)
  exact = plain.smoothed_chances(format, model, readings, 3)[74]
  expect (estimate.spelled_certainty - exact).abs() < 0.001

  // The chance goes below one in a million, where only a ratio says anything. What the search
  // leaves out is only bounded, and it leaves out more of a weaker reading.
  // Below 8 dB it has spans in place of those bounds, and they can be off either way.
  least = if confidence < 8 { 0.85 } else { 0.99 }
  most = if 8 <= confidence < 18 { 7.5 } else { 1.4 }
  expect least <= estimate.spelled_certainty / exact <= most
}

test "a kept value's chance is near the full search's as a ratio, however small it is" {
  set_time_limit(120s)
  format = Format.even_parity(8)
  habit = each(Habit.all)
  model = habit.model()
  var rng = random.new(1), ratios = List<F64>(), tiny_ratios = List<F64>()
  for _ in 0..400 {
    // An event of two sound readings, which two flipped bits would also explain.
    var truth = habit.values(edit rng, 7, start: rng.between(30, 200))
    flips = i32((1 << rng.between(3, 5)) | (1 << rng.between(6, 7)))
    for edit value in truth[3..5] { value ^= flips }
    confidence = u8(rng.between(15, 24))
    readings = truth.map(value => sent(value, confidence, format: format))
    var trellis = Trellis.new(format, model, 3, 12)
    for reading in readings { trellis.add_noisy(reading) }
    estimate = trellis.estimate(3, spelled: truth[3])
    if model.is_jump(truth[4] - truth[3]) or not model.is_jump(estimate.value - truth[3]) {
      continue  // The verdict wouldn't keep it against the search.
    }

    exact = plain.smoothed_chances(format, model, readings, 3)[truth[3]]
    ratios.push(estimate.spelled_certainty / exact)
    if exact < 1.0e-6 { tiny_ratios.push(estimate.spelled_certainty / exact) }
  }

  expect tiny_ratios.size >= 20 and tiny_ratios.all(ratio => 0.5 <= ratio <= 2.0)
  expect ratios.sorted_by(ratio => ratio)[ratios.size / 2].is_near(1.0, 0.1)

  // If the search misses the likeliest values altogether, every chance that it gives is far too
  // high.
  expect ratios.count(ratio => 0.5 <= ratio <= 2.0) >= ratios.size * 98 / 100
}

test "known values on both sides fill in a lost reading" {
  model = Model.learn([List.filled_by(1000, i => i32(3 * i))])
  var trellis = Trellis.new(Format.even_parity(12), model, 1, 4)
  trellis.add_known(500)
  trellis.add_noisy(Reading.lost(13))
  trellis.add_known(506)
  expect trellis.estimate(1, spelled: 0).value == 503
}

test "the look back goes against a learned trend, to where the new level came from" {
  slope = each(3, -3, 12)
  model = Model.learn([List.filled_by(1000, i => i32(slope * i))])
  var trellis = Trellis.new(Format.even_parity(12), model, 1, 12)
  trellis.add_noisy(Reading.lost(13))
  trellis.add_known(504)
  estimate = trellis.estimate(1, spelled: 0)
  expect estimate.value == 504 - slope

  // The values that the search left out of a lost first reading count for nearly half.
  expect 0.5 <= estimate.certainty <= 0.6
}

// A reading that can't tell two values apart.
fn either(one: Int, other: Int) -> Reading {
  with_confidence(sent(one, 60), 0, bits: word_of(one) ^ word_of(other))
}

test "the trend after a known value tells which side the readings before it were on" {
  format = Format.even_parity(12)
  up_and_down = List.filled_by(3000, i => i32(3 * (i % 60 - 30).abs()))
  slope = each(3, -3)
  var trellis = Trellis.new(format, Model.learn([up_and_down]), 3, 12)
  trellis.add_noisy(either(494, 506))
  trellis.add_noisy(either(497, 503))
  trellis.add_known(500)
  trellis.add_known(i32(500 + slope))
  estimate = trellis.estimate(3, spelled: 494)
  expect estimate.value == 500 - 2 * slope and estimate.certainty > 0.9
}

// The fewest values in a row that include the one at `at`, and have this chance between them.
fn fewest_values(chances: [F64], at: Int, certain: F64) -> Int {
  var fewest = chances.size
  for low in 0..=at {
    var high = at, chance = chances[low..at + 1].sum()
    while chance < certain and high + 1 < chances.size {
      high += 1
      chance += chances[high]
    }

    if chance >= certain { fewest = min(fewest, high - low + 1) }
  }

  fewest
}

test "a range has about the chance that was asked for in the full search, and is about as narrow" {
  set_time_limit(120s)
  (format, model) = (Format.even_parity(7, is_signed: true), Model.untrained(1))
  (delay, certain) = (each(0, 3), each(0.9, 0.99))
  var spread = Spread.new(format, 12), count = 0, too_narrow = 0, too_wide = 0, missing = 0.0
  for seed in 0..60 {
    readings = noisy_walk(format, 10, seed)
    var trellis = Trellis.new(format, model, u8(delay), 12)
    for newest, reading in readings {
      trellis.add_noisy(reading)
      if newest < delay { continue }
      estimate = trellis.estimate(delay, spelled: 0)
      if estimate.certainty >= certain { continue }
      found = trellis.range(delay, range.only(estimate.value), certain, edit spread)
      exact = plain.smoothed_chances(format, model, readings[..newest + 1], newest - delay)
      inside = exact[found.lowest - format.min_value()..found.highest - format.min_value() + 1]
      missing += 1.0 - inside.sum()
      too_narrow += Int(inside.sum() < certain - 0.01)
      too_wide += Int(
        inside.size > 2 * fewest_values(exact, estimate.value - format.min_value(), certain)
      )
      count += 1
    }
  }

  expect count >= 30 and missing / F64(count) <= 1.0 - certain

  // What the search leaves out is only bounded, and later readings can favor it.
  expect too_narrow <= count / 20 and too_wide <= count / 10
}

type Weakness = low_bits | any_bits | noise | gaps

fn weakened(edit rng: Rng, format: Format, value: Int, weakness: Weakness, bits: u32) -> Reading {
  (word, size) = (word_of(value, format), format.word_bits())
  unknown: u32 = match weakness {
    :low_bits => 0x7f
    :any_bits => bits | 0x17
    :gaps => if rng.chance(0.8) { 0xff } else { 0xfe }
    :noise => {
      return Reading.from_llrs(List.filled_by(size, bit => {
        (1.0 - 2.0 * F64((word >> bit) & 1) + 2.0 * rng.normal()) / 2.0
      }))
    }
  }

  blurred(value, unknown, format)
}

test "through any run of weak readings, the decoder is no surer than the full search" {
  set_time_limit(120s)
  (format, weakness) = (Format.even_parity(7, is_signed: true), each(Weakness.all))
  var rng = random.new(each(1, 2)), spread = Spread.new(format, 12), excess = 0.0
  for habit in Habit.all {
    for good in [0, 3] {
      start = if habit is :ramp { -40 } else { rng.between(-20, 20) }
      truth = habit.values(edit rng, 24, start).map(value => value.clamp(-64, 63))
      model = if good == 0 { Model.untrained(1) } else { habit.model() }
      bits = u32(rng.below(256))
      readings = List.filled_by(truth.size, at => {
        if at < good { return sent(truth[at], format: format) }
        weakened(edit rng, format, truth[at], weakness, bits)
      })

      var trellis = Trellis.new(format, model, 3, 12)
      for reading in readings { trellis.add_noisy(reading) }
      estimate = trellis.estimate(3, spelled: 0)
      found = trellis.range(3, range.only(estimate.value), 0.99, edit spread)
      exact = plain.smoothed_chances(format, model, readings, readings.size - 4)
      (low, high) = (found.lowest - format.min_value(), found.highest - format.min_value())
      expect exact[low..high + 1].sum() >= 0.98
      excess += estimate.certainty - exact[estimate.value - format.min_value()]
    }
  }

  // The search is only approximate, so any one certainty can be off either way.
  expect excess / F64(2 * Habit.all.size) <= 0.02
}
