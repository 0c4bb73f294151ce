import cellmend {
  Decoded, Decoder, Limits, Options, Reading, ReadingsWaiting, Standing, WrongWordSize,
}
import ./cases { counts, findings, intact, lost, push_all, twelve_bits, untrained, up_to }

// Pushes the readings, drains the decoder, and returns what came out.
fn run(edit decoder: Decoder, readings: [Reading]) -> List<Decoded> {
  var results = List<Decoded>()
  for reading in readings {
    if decoder.push(reading) is some(one) { results.push(one) }
  }

  while decoder.drain() is some(one) { results.push(one) }
  results
}

fn decoder_after(readings: [Reading], options: Options) -> Decoder {
  var decoder = Decoder.new(twelve_bits, untrained(), options)
  _ = run(edit decoder, readings)
  decoder
}

fn standings(results: [Decoded]) -> List<Standing> { results.map(one => one.standing) }

test "a new phase has its own limits and counts" {
  var decoder = decoder_after(intact([400, 450, 500]), up_to(500))
  expect counts(decoder.report()) == (3, 0, 0, 0) and decoder.report().outcome is :passed
  decoder.start_phase(Limits.new(upper: 700))
  expect counts(decoder.report()) == (0, 0, 0, 0)
  expect findings(decoder.report()) == (:undecided, none, none)
  _ = run(edit decoder, intact([600, 700]))
  expect counts(decoder.report()) == (2, 0, 0, 0) and decoder.report().outcome is :passed
}

test "positions count from the decoder's first reading" {
  var decoder = decoder_after(intact([600, 600]), up_to(700))
  decoder.start_phase(Limits.new(upper: 500))
  expect standings(run(edit decoder, intact([500, 600]))) == [:within, :above]
  expect counts(decoder.report()) == (1, 1, 0, 0) and findings(decoder.report()) == (:failed, 3, 3)
}

test "a limit that's left out is absent, and an allowance that's left out is 0" {
  var decoder = decoder_after(intact([400]), Options { limits: Limits.new(300, 500), allowance: 2 })
  decoder.start_phase(Limits.new(upper: 500))
  expect standings(run(edit decoder, intact([200, 600]))) == [:within, :above]
  expect counts(decoder.report()) == (1, 1, 0, 0) and findings(decoder.report()) == (:failed, 2, 2)
}

test "an excursion that spans a change of phase gets each phase's allowance" {
  var decoder = decoder_after(intact([400, 600, 600]), up_to(500, allowance: 2))
  expect decoder.report().outcome is :passed
  decoder.start_phase(Limits.new(upper: 500), allowance: 2)
  _ = run(edit decoder, intact([600, 400]))
  expect counts(decoder.report()) == (1, 1, 0, 0)
  expect findings(decoder.report()) == (:passed, none, none)
}

test "a phase is refused while any reading waits" {
  var decoder = Decoder.new(twelve_bits, untrained(), up_to(500))
  push_all(edit decoder, intact([400, 600]))
  expect decoder.start_phase(Limits.new(upper: 700)) fails ReadingsWaiting { count: 2 }
  expect decoder.drain()?.value == 400
  expect decoder.start_phase(Limits.new(upper: 700)) fails ReadingsWaiting { count: 1 }
  expect decoder.drain()?.standing == :above
  expect counts(decoder.report()) == (1, 1, 0, 0) and findings(decoder.report()) == (:failed, 1, 1)
}

test "a new phase remembers the cell's temperature" {
  damaged = Reading.uniform(intact([400])[0].bits ^ (1 << 10), 13, 20)
  var decoder = decoder_after(intact([400; 5]), up_to(500))
  decoder.start_phase(Limits.new(upper: 450))
  mended = run(edit decoder, [damaged])[0]
  expect (mended.value, mended.mark, mended.standing) == (400, :repaired, :within)
  expect (mended.range.lowest, mended.range.highest) == (400, 400)
  expect decoder.report().outcome is :passed

  alone = cellmend.decode(twelve_bits, untrained(), [damaged], up_to(450))[0]
  expect (alone.value, alone.mark, alone.standing) == (912, :doubtful, :unsure)
}

test "a phase may have no readings, and needs no drain if there's no delay" {
  var decoder = Decoder.new(twelve_bits, untrained(), Options { ..up_to(500), delay: 0 })
  decoder.start_phase(Limits.new(upper: 300))
  decoder.start_phase(Limits.new(upper: 700))
  expect decoder.push(intact([600])[0])?.standing == :within
  expect decoder.report().outcome is :passed
  decoder.start_phase()
  expect decoder.push(Reading.lost(12)) fails WrongWordSize { expected: 13, found: 12 }
  expect decoder.push(lost)?.standing == :unsure
  expect counts(decoder.report()) == (0, 0, 0, 1)
  expect findings(decoder.report()) == (:undecided, none, 1)
}

test "a failed cell stays failed in every later phase" {
  var decoder = decoder_after(intact([600]), up_to(500))
  for _ in 0..3 {
    decoder.start_phase(Limits.new(upper: 700), allowance: 5)
    expect findings(decoder.report()) == (:failed, none, none)
    _ = run(edit decoder, intact([600]))
    expect counts(decoder.report()) == (1, 0, 0, 0)
    expect findings(decoder.report()) == (:failed, none, none)
  }
}

test "a cell with a concern passes in no later phase, and can still fail" {
  var decoder = decoder_after([lost], up_to(500))
  for _ in 0..3 {
    decoder.start_phase(Limits.new(upper: 500), allowance: 1)
    _ = run(edit decoder, intact([400]))
    expect findings(decoder.report()) == (:undecided, none, none)
  }

  _ = run(edit decoder, intact([600, 600]))
  expect findings(decoder.report()) == (:failed, 4, 4)
}

test "a phase's own outcome takes no account of the phases before it" {
  var decoder = decoder_after([each(intact([400])[0], intact([600])[0], lost)], up_to(500))
  expect decoder.phase_outcome() == decoder.report().outcome
  decoder.start_phase(Limits.new(upper: 700))
  expect decoder.phase_outcome() is :undecided
  _ = run(edit decoder, intact([600]))
  expect decoder.phase_outcome() is :passed
  push_all(edit decoder, intact([800]))
  expect decoder.phase_outcome() is :undecided
  _ = decoder.drain()
  expect decoder.phase_outcome() is :failed
}
