// Runs of weak readings, in which the cell may be at more values than there are candidates.

import random { Rng }

import cellmend { CandidateLimit, Decoded, Decoder, Format, Limits, Model, Options, Range, Reading }
import /demo/rig
import ./cases {
  amid_calm, blurred, counts, findings, intact, push_and_drain, twelve_bits, untrained, up_to,
}

test "a cell that may have risen past its limit is undecided" {
  set_time_limit(120s)
  (count, unknown, upper) = each((60, 0x3f, 410), (400, 0xff, 450))
  recording = intact([400; 5]) + List.filled_by(count, at => blurred(401 + at / 4, u32(unknown)))
  (results, report) = cellmend.decode_and_report(twelve_bits, untrained(), recording, up_to(upper))
  expect results[results.size - 1].standing is :unsure
  expect report.outcome is :undecided
}

test "a cell that may have stayed within its limits is undecided, whatever unknown bits spell" {
  wobble: [i32; 6] = [400, 400, 401, 402, 402, 401]
  model = Model.learn([List.filled_by(6001, at => wobble[at % 6])])
  weak = Reading.new(each(768, 831), blurred(400, unknown: 0x3f).confidence())
  options = Options { limits: Limits.new(392, 408) }
  recording = amid_calm(List.filled(100, weak))
  (_, report) = cellmend.decode_and_report(twelve_bits, model, recording, options)
  expect (report.above, report.below, report.outcome) == (0, 0, :undecided)
}

fn long_blur() -> List<Reading> {
  intact([400; 5]) + List.filled(40, blurred(400, unknown: 0xff))
}

fn long_blur_with(candidates: CandidateLimit) -> List<Decoded> {
  cellmend.decode(twelve_bits, untrained(), long_blur(), Options { candidates })
}

test "a long run ends in the same range with 12 candidates or more" {
  last = long_blur_with(each(12, 32, 33, 255))[44]
  expect (last.value, last.mark) == (400, :doubtful)
  expect last.range == Range { lowest: 384, highest: 464 }
}

test "more than 32 candidates change nothing about a weak reading's result" {
  expect long_blur_with(each(33, 255)) == long_blur_with(32)
}

test "a run goes on through a new phase" {
  var decoder = Decoder.new(twelve_bits, untrained(), up_to(410))
  _ = push_and_drain(edit decoder, long_blur()[..25])
  decoder.start_phase(Limits.new(upper: 410))
  results = push_and_drain(edit decoder, long_blur()[25..])
  expect results[19].range == Range { lowest: 384, highest: 464 }
  expect counts(decoder.report()) == (0, 0, 0, 20)
  expect findings(decoder.report()) == (:undecided, none, 25)
}

fn wandering(edit rng: Rng, count: Size) -> List<i32> {
  rig.wandering_cell(edit rng, count, step: 1.0, home: 1200.0, pull: 1.0 / 500.0)
}

test "doubtful ranges seldom miss, and most are narrow" {
  set_time_limit(120s)
  wire = each(
    rig.Spells { good: 10, weak: 20, weakness: :noise(2.0) },
    rig.Spells { good: 5, weak: 100, weakness: :unknown_bits(6) },
  )

  var rng = random.new(1)
  model = Model.learn([wandering(edit rng, 100_000)])
  truth = wandering(edit rng, 15_000)
  var doubtful = 0, missed = 0, narrow = 0
  for at, one in cellmend.decode(twelve_bits, model, wire.carry(edit rng, twelve_bits, truth)) {
    if one.mark is not :doubtful { continue }
    doubtful += 1
    missed += Int(not one.range.has(truth[at]))
    narrow += Int(one.range.highest - one.range.lowest < 64)
  }

  expect missed <= doubtful * 2 / 100 and narrow >= doubtful / 2
}

test "they seldom miss for a fast, slow or coarse sensor, with few candidates or from the start" {
  set_time_limit(120s)
  (step, stride, unknown_bits, good, candidates) = each(
    (0.15, 1, 6, 5, 12),
    (8.0, 1, 9, 5, 12),
    (100.0, 1, 13, 5, 12),
    (1.0, 256, 14, 5, 12),
    (1.0, 100, 12, 0, 12),
    (1.0, 1, 6, 0, 12),
    (1.0, 1, 6, 5, 4),
  )

  format = Format.even_parity(24)
  var rng = random.new(1)
  [log, truth] = [20_000, 1500].map(count => {
    cell = rig.wandering_cell(edit rng, count, step, home: 50_000.0, pull: 1.0 / 500.0)
    cell.map(value => i32(value * stride + 3))
  }) else panic("there are two runs")

  wire = rig.Spells { good, weak: 50, weakness: :unknown_bits(unknown_bits) }
  options = Options { candidates: u8(candidates) }
  var missed = 0
  for at, one in cellmend.decode(
    format,
    Model.learn([log]),
    wire.carry(edit rng, format, truth),
    options,
  ) {
    missed += Int(not one.range.has(truth[at]))

    // It's no wider than the bits that did arrive allow.
    expect one.range.highest - one.range.lowest < 1 << (unknown_bits - 1)
  }

  expect missed <= truth.size * 2 / 100
}

test "they seldom miss when a recording starts in heavy noise, with no level to go by" {
  set_time_limit(120s)
  (data_bits, noise) = each((16, 2.0), (24, 1.0), (24, 2.0), (12, 3.0))
  (format, wire) = (Format.even_parity(data_bits), rig.Wire { noise, burst_noise: noise })
  var rng = random.new(1), missed = 0
  model = Model.learn([wandering(edit rng, 20_000)])
  for _ in 0..20 {
    home = F64(rng.between(200, format.max_value() - 200))
    truth = rig.wandering_cell(edit rng, 50, step: 1.0, home, pull: 1.0 / 500.0)
    for at, one in cellmend.decode(format, model, wire.carry(edit rng, format, truth)) {
      missed += Int(not one.range.has(truth[at]))
    }
  }

  expect missed <= 20 * 50 * 2 / 100
}

test "ranges narrow once such a recording's readings have shown the level between them" {
  wire = rig.Wire { noise: 1.5, burst_noise: 1.5 }
  var rng = random.new(each(1..4))
  readings = wire.carry(edit rng, twelve_bits, List.filled(60, i32(1234)))
  results = cellmend.decode(twelve_bits, untrained(), readings)
  expect results[40..].count(one => one.range.highest - one.range.lowest < 64) >= 15
}
