import random

import cellmend { Decoded, Decoder, Format, Limits, Options, Reading, Report, WrongWordSize }
import /demo/rig { Wire }
import ./cases {
  amid_calm, blurred, counts, drain_all, false_spike, findings, intact, lost, push_all,
  push_and_drain, standings, twelve_bits, untrained, up_to,
}

// A live decoder's report after draining, which has to be the whole recording's too.
fn report_on(recording: [Reading], options: Options) -> Report {
  var decoder = Decoder.new(twelve_bits, untrained(), options)
  _ = push_and_drain(edit decoder, recording)
  (_, report) = cellmend.decode_and_report(twelve_bits, untrained(), recording, options)
  expect report == decoder.report()
  report
}

test "results above and below make one breach, unless the allowance covers them" {
  allowance = each(0, 1, 2)
  options = Options { limits: Limits.new(300, 500), allowance }
  report = report_on(intact([300, 500, 501, 299, 400]), options)
  expect counts(report) == (3, 1, 1, 0)
  expect findings(report) == if allowance < 2 { (:failed, 2, 2) } else { (:passed, none, none) }
}

test "signed readings stand against a limit that's below zero" {
  signed = Format.even_parity(12, is_signed: true)
  recording = intact([-40, -41, 0, -41, -2048, 2047], format: signed)
  options = Options { limits: Limits.new(-40, 100), allowance: 1 }
  (results, report) = cellmend.decode_and_report(signed, untrained(), recording, options)
  expect standings(results) == [:within, :below, :within, :below, :below, :above]
  expect findings(report) == (:failed, 3, 3)
}

test "a cell passes with a repaired spike" {
  expect findings(report_on(amid_calm([false_spike()]), up_to(500))) == (:passed, none, none)
}

test "a doubtful result matters only if a limit cuts its range" {
  // This word might as well be the one for 401.
  recording = amid_calm([blurred(400, unknown: 0b11)])
  expect findings(report_on(recording, up_to(401))) == (:passed, none, none)
  expect findings(report_on(recording, up_to(400))) == (:undecided, none, 5)
  expect counts(report_on(recording, up_to(399))) == (0, 11, 0, 0)
}

test "a short jump is a concern, unless the allowance covers it" {
  recording = amid_calm(intact([656, 656], 20))
  expect findings(report_on(recording, up_to(500, allowance: 1))) == (:undecided, none, 5)
  expect findings(report_on(recording, up_to(500, allowance: 2))) == (:passed, none, none)
}

test "a lost reading interrupts a breach, but not a concern" {
  recording = intact([400, 600]) + [lost] + intact([600, 400])
  report = report_on(recording, up_to(500, allowance: 2))
  expect counts(report) == (2, 2, 0, 1) and findings(report) == (:undecided, none, 1)

  longer = recording + intact([600, 600, 600])
  expect findings(report_on(longer, up_to(500, allowance: 2))) == (:failed, 5, 1)
}

test "a live cell passes only while nothing waits, and a drain doesn't interrupt a breach" {
  var decoder = Decoder.new(twelve_bits, untrained(), up_to(500, allowance: 2))
  _ = push_all(edit decoder, intact([400, 600, 600]))
  expect counts(decoder.report()) == (0, 0, 0, 0) and decoder.report().outcome is :undecided
  _ = drain_all(edit decoder)
  expect decoder.report().outcome is :passed
  _ = push_all(edit decoder, intact([600]))
  expect decoder.report().outcome is :undecided
  _ = drain_all(edit decoder)
  expect findings(decoder.report()) == (:failed, 1, 1)
  for reading in intact([400; 100]) {
    _ = decoder.push(reading)
    expect findings(decoder.report()) == (:failed, 1, 1)
  }

  _ = drain_all(edit decoder)
  expect counts(decoder.report()) == (101, 3, 0, 0) and decoder.report().outcome is :failed
}

test "a cell with no results is undecided, and so is one with a lost reading and no limits" {
  expect findings(report_on([], Options {})) == (:undecided, none, none)
  expect findings(report_on(intact([400, 4095]) + [lost], Options {})) == (:undecided, none, 2)
}

test "a refused reading has no position, and doesn't interrupt a breach" {
  var decoder = Decoder.new(twelve_bits, untrained(), up_to(500, allowance: 1))
  for reading in intact([400, 600, 600]) {
    expect decoder.push(Reading.lost(12)) fails _
    _ = decoder.push(reading)
  }

  _ = drain_all(edit decoder)
  expect counts(decoder.report()) == (1, 2, 0, 0) and findings(decoder.report()) == (:failed, 1, 1)
}

test "a noisy recording gives the results and the report of a live decoder, however often it's asked" (
  seed: Int,
) {
  var rng = random.new(seed)
  truth = List.filled_by(40, _ => i32(rng.between(399, 402)))
  var recording = Wire { noise: 0.5, burst_noise: 1.0 }.carry(edit rng, twelve_bits, truth)
  recording[rng.below(40)] = lost
  limits = Limits.new(rng.between(399, 400), rng.between(401, 402))
  options = Options { delay: u8(rng.below(6)), limits, allowance: rng.below(6) }

  var decoder = Decoder.new(twelve_bits, untrained(), options), results = List<Decoded>()
  for reading in recording {
    if decoder.push(reading) is some(one) { results.push(one) }
    report = decoder.report()
    expect report.within + report.above + report.below + report.unsure == results.size
    expect options.delay == 0 or report.outcome is not :passed
  }

  results += drain_all(edit decoder)
  expect cellmend.decode_and_report(twelve_bits, untrained(), recording, options)
    == (results, decoder.report())
}

expect cellmend.decode_and_report(twelve_bits, untrained(), [
  Reading.lost(12),
]) fails WrongWordSize { expected: 13, found: 12 }
