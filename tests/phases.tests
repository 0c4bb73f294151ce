import random

import cellmend {
  Decoded, Decoder, Limits, Options, Outcome, Reading, ReadingsWaiting, Standing, WrongWordSize,
}
import /demo/rig { Wire }
import ./cases {
  counts, drain_all, findings, intact, lost, push_all, push_and_drain, sent, shown, standings,
  twelve_bits, untrained, up_to, without_standing,
}

fn decoder_after(readings: [Reading], options: Options) -> Decoder {
  var decoder = Decoder.new(twelve_bits, untrained(), options)
  _ = push_and_drain(edit decoder, readings)
  decoder
}

test "a new phase has its own limits and counts" {
  var decoder = decoder_after(intact([400, 450, 500]), up_to(500))
  expect counts(decoder.report()) == (3, 0, 0, 0) and decoder.report().outcome is :passed
  decoder.start_phase(Limits.new(upper: 700))
  expect counts(decoder.report()) == (0, 0, 0, 0)
  expect findings(decoder.report()) == (:undecided, none, none)
  _ = push_and_drain(edit decoder, intact([600, 700]))
  expect counts(decoder.report()) == (2, 0, 0, 0) and decoder.report().outcome is :passed
}

test "positions count from the decoder's first reading" {
  var decoder = decoder_after(intact([600, 600]), up_to(700))
  decoder.start_phase(Limits.new(upper: 500))
  expect standings(push_and_drain(edit decoder, intact([500, 600]))) == [:within, :above]
  expect counts(decoder.report()) == (1, 1, 0, 0) and findings(decoder.report()) == (:failed, 3, 3)
}

test "a limit that's left out is absent, and an allowance that's left out is 0" {
  var decoder = decoder_after(intact([400]), Options { limits: Limits.new(300, 500), allowance: 2 })
  decoder.start_phase(Limits.new(upper: 500))
  expect standings(push_and_drain(edit decoder, intact([200, 600]))) == [:within, :above]
  expect counts(decoder.report()) == (1, 1, 0, 0) and findings(decoder.report()) == (:failed, 2, 2)
}

test "an excursion that spans a change of phase gets each phase's allowance" {
  var decoder = decoder_after(intact([400, 600, 600]), up_to(500, allowance: 2))
  expect decoder.report().outcome is :passed
  decoder.start_phase(Limits.new(upper: 500), allowance: 2)
  _ = push_and_drain(edit decoder, intact([600, 400]))
  expect counts(decoder.report()) == (1, 1, 0, 0)
  expect findings(decoder.report()) == (:passed, none, none)
}

test "a phase is refused while any reading waits" {
  var decoder = Decoder.new(twelve_bits, untrained(), up_to(500))
  _ = push_all(edit decoder, intact([400, 600]))
  expect decoder.start_phase(Limits.new(upper: 700)) fails ReadingsWaiting { count: 2 }
  expect decoder.drain()?.value == 400
  expect decoder.start_phase(Limits.new(upper: 700)) fails ReadingsWaiting { count: 1 }
  expect decoder.drain()?.standing == :above
  expect counts(decoder.report()) == (1, 1, 0, 0) and findings(decoder.report()) == (:failed, 1, 1)
}

test "a new phase remembers the cell's temperature" {
  damaged = sent(400, 20, flipped: 1 << 10)
  var decoder = decoder_after(intact([400; 5]), up_to(500))
  decoder.start_phase(Limits.new(upper: 450))
  mended = push_and_drain(edit decoder, [damaged])[0]
  expect (mended.value, mended.mark, mended.standing) == (400, :repaired, :within)
  expect (mended.range.lowest, mended.range.highest) == (400, 400)
  expect decoder.report().outcome is :passed

  alone = cellmend.decode(twelve_bits, untrained(), [damaged], up_to(450))[0]
  expect (alone.value, alone.mark, alone.standing) == (912, :doubtful, :unsure)
}

test "the drain before a new phase can repair away a jump's first reading" {
  recording = intact([400; 5]) + intact([656; 6], 20)
  (results, report) = cellmend.decode_and_report(twelve_bits, untrained(), recording, up_to(500))
  expect shown(results)[5] == (656, :received) and report.first_breach == 5

  var decoder = Decoder.new(twelve_bits, untrained(), up_to(500))
  expect shown(push_and_drain(edit decoder, recording[..6]))[5] == (400, :repaired)
  decoder.start_phase(Limits.new(upper: 500))
  _ = push_and_drain(edit decoder, recording[6..])
  expect decoder.report().first_breach == 6
}

test "a phase may have no readings, and needs no drain if there's no delay" {
  var decoder = Decoder.new(twelve_bits, untrained(), Options { ..up_to(500), delay: 0 })
  decoder.start_phase(Limits.new(upper: 300))
  decoder.start_phase(Limits.new(upper: 700))
  expect decoder.push(sent(600))?.standing == :within
  expect decoder.report().outcome is :passed
  decoder.start_phase()
  expect decoder.push(Reading.lost(12)) fails WrongWordSize { expected: 13, found: 12 }
  expect decoder.push(lost)?.standing == :unsure
  expect counts(decoder.report()) == (0, 0, 0, 1)
  expect findings(decoder.report()) == (:undecided, none, 1)
}

test "a failed cell stays failed in every later phase" {
  var decoder = decoder_after(intact([600]), up_to(500))
  for _ in 0..3 {
    decoder.start_phase(Limits.new(upper: 700), allowance: 5)
    expect findings(decoder.report()) == (:failed, none, none)
    _ = push_and_drain(edit decoder, intact([600]))
    expect counts(decoder.report()) == (1, 0, 0, 0)
    expect findings(decoder.report()) == (:failed, none, none)
  }
}

test "a cell with a concern passes in no later phase, and can still fail" {
  var decoder = decoder_after([lost], up_to(500))
  for _ in 0..3 {
    decoder.start_phase(Limits.new(upper: 500), allowance: 1)
    _ = push_and_drain(edit decoder, intact([400]))
    expect findings(decoder.report()) == (:undecided, none, none)
  }

  _ = push_and_drain(edit decoder, intact([600, 600]))
  expect findings(decoder.report()) == (:failed, 4, 4)
}

test "a phase's own outcome takes no account of the phases before it" {
  var decoder = decoder_after([each(sent(400), sent(600), lost)], up_to(500))
  expect decoder.phase_outcome() == decoder.report().outcome
  decoder.start_phase(Limits.new(upper: 700))
  expect decoder.phase_outcome() is :undecided
  _ = push_and_drain(edit decoder, intact([600]))
  expect decoder.phase_outcome() is :passed
  _ = push_all(edit decoder, intact([800]))
  expect decoder.phase_outcome() is :undecided
  _ = decoder.drain()
  expect decoder.phase_outcome() is :failed
}

test "on a noisy wire, phases change nothing about a result but its standing, nor when it comes out" (
  seed: Int,
) {
  var rng = random.new(seed)
  truth = List.filled_by(30, at => i32(rng.between(400, 401) + if at % 7 < 2 { 256 } else { 0 }))
  var plain = Decoder.new(twelve_bits, untrained(), Options { delay: u8(rng.below(6)) })
  var phased = copy plain
  for reading in Wire { noise: 0.4, burst_noise: 1.0 }.carry(edit rng, twelve_bits, truth) {
    expect without_standing(phased.push(reading)) == without_standing(plain.push(reading))
    while rng.chance(0.5) {
      expect without_standing(phased.drain()) == without_standing(plain.drain())
      phased.start_phase(
        Limits.new(upper: rng.between(399, 402)),
        rng.below(3),
      ) catch ReadingsWaiting(_) {}
    }
  }
}

// With so few values, readings often meet the limits and runs often meet the allowance.
type Few = Int where 0 <= it <= 2
type Step = push(Few?) | drain | drain_all | start_phase(Few?, Few)
type Steps = List<Step> where it.size <= 32

// A plain model, which gives each reading its standing as it's pushed, and forgets nothing.
data PlainPhase { start: Size, upper: Few?, allowance: Few, standings: List<Standing> = [] }

fn PlainPhase.first_run(self, out: Size, kinds: [Standing]) -> Int? {
  seen = @standings.first_items(out - @start)
  for at in 0..seen.size - @allowance {
    if seen[at..at + @allowance + 1].all(one => kinds.has(one)) { return @start + at }
  }

  none
}

// The outcome of these phases, and the last one's first breach and concern, once `out` results are
// out.
fn plain_findings(phases: [PlainPhase], out: Size) -> (Outcome, Int?, Int?) {
  breaches = phases.map(phase => phase.first_run(out, [:above, :below]))
  concerns = phases.map(phase => phase.first_run(out, [:above, :below, :unsure]))
  last = phases.size - 1
  is_complete = 0 < out - phases[last].start == phases[last].standings.size
  outcome: Outcome = if breaches.any(first => first is not none) {
    :failed
  } else if is_complete and concerns.all(first => first is none) {
    :passed
  } else {
    :undecided
  }

  (outcome, breaches[last], concerns[last])
}

test "phases agree with a plain model after every step" (delay: Few, steps: Steps) {
  var decoder = Decoder.new(twelve_bits, untrained(), Options { ..up_to(1, 1), delay: u8(delay) })
  var phases: List<PlainPhase> = [PlainPhase { start: 0, upper: 1, allowance: 1 }]
  var pushed = 0, results = List<Decoded>()
  for step in steps {
    match step {
      :push(value) => {
        edit phase = phases[phases.size - 1]
        is_above = value is some(level) and phase.upper is some(upper) and level > upper
        phase.standings.push(
          if value is none { :unsure } else if is_above { :above } else { :within }
        )
        pushed += 1
        reading = if value is some(level) { sent(level) } else { lost }
        if decoder.push(reading) is some(one) { results.push(one) }
      }
      :drain => if decoder.drain() is some(one) { results.push(one) }
      :drain_all => results += drain_all(edit decoder)
      :start_phase(upper, allowance) => if pushed > results.size {
        expect decoder.start_phase(Limits.new(upper: upper), allowance) fails ReadingsWaiting { .. }
      } else {
        decoder.start_phase(Limits.new(upper: upper), allowance)
        phases.push(PlainPhase { start: pushed, upper, allowance })
      }
    }

    last = phases.size - 1
    expect standings(results) == phases.flat_map(phase => phase.standings)[..results.size]
    seen = standings(results[phases[last].start..])
    tallies = Standing.all.map(standing => seen.count(one => one == standing))
    expect counts(decoder.report()) == (tallies[0], tallies[1], tallies[2], tallies[3])
    expect findings(decoder.report()) == plain_findings(phases, results.size)
    expect decoder.phase_outcome() == plain_findings(phases[last..], results.size).0
  }
}
