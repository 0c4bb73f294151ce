// Events of a few readings, in a cell that otherwise stays at 400.

import random

import cellmend { Decoded, Decoder, Mark, Options, Reading }
import /demo/rig
import ./cases {
  amid_calm, event_results, intact, push_and_drain, sent, shown, twelve_bits, untrained,
  with_confidence, word_of,
}

// The event's results, with 20 dB on the calm readings around it.
fn results_of(event: [Reading], options: Options = Options {}) -> List<Decoded> {
  recording = amid_calm(event, calm: sent(400, 20))
  var decoder = Decoder.new(twelve_bits, untrained(), options)
  event_results(push_and_drain(edit decoder, recording))
}

fn intact_event(values: [Int]) -> List<(i32, Mark)> { shown(results_of(intact(values, 20))) }

test intact_event {
  [656, 656, 656] => [(656, :doubtful), (656, :doubtful), (656, :doubtful)]
  [656, 656]      => [(656, :doubtful), (656, :doubtful)]
  [16, 16]        => [(16, :doubtful), (16, :doubtful)]
  [656, 658]      => [(656, :doubtful), (658, :doubtful)]
}

test "readings more than twice the usual step apart don't bear each other out" {
  expect intact_event([656, 659]) == [(400, :repaired), (403, :doubtful)]
}

test "15 dB on every bit is sound" {
  expect shown(results_of(intact([656, 656], 15))) == [(656, :doubtful), (656, :doubtful)]
}

test "14 dB on one bit isn't sound" {
  event = [sent(656, 15), with_confidence(sent(656, 15), 14, bits: 1)]
  expect shown(results_of(event)) == [(400, :repaired), (400, :repaired)]
}

test "a lone spike is repaired, and so is one whose neighbor fails parity" {
  expect intact_event([656]) == [(400, :repaired)]
  event = [sent(656, 20), sent(656, 20, flipped: 1)]
  expect shown(results_of(event)) == [(400, :repaired), (400, :doubtful)]
}

test "with no delay, only the reading before counts" {
  results = results_of(intact([656, 656], 15), Options { delay: 0 })
  expect shown(results) == [(400, :repaired), (656, :doubtful)]
}

test "the reading before counts even after a drain" {
  recording = amid_calm(intact([656, 656], 15), calm: sent(400, 20))
  var decoder = Decoder.new(twelve_bits, untrained())
  before = push_and_drain(edit decoder, recording[..6])
  after = push_and_drain(edit decoder, recording[6..])
  expect shown(event_results(before + after)) == [(400, :repaired), (656, :doubtful)]
}

test "a jump that the search believes keeps the search's marks and certainties" {
  results = results_of(intact([656; 4], 20))
  expect shown(results) == [(656, :received), (656, :doubtful), (656, :doubtful), (656, :doubtful)]
  for at, certainty in [0.999762618456, 0.954361969679, 0.943754262721, 0.942379002955] {
    expect results[at].certainty.is_near(certainty, 1.0e-12)
  }
}

test "on a wire that flips 1% of bits, no two-reading event that arrived intact vanishes" {
  var rng = random.new(1)
  truth = List.filled_by(2000 * 12, at => i32(if at % 12 is 5 | 6 { 656 } else { 400 }))
  readings = rig.flip_bits(edit rng, twelve_bits, truth, 0.01, 20)
  results = cellmend.decode(twelve_bits, untrained(), readings)
  var intact_events = 0
  for at in 5..truth.size by 12 {
    event = results[at..at + 2]
    if event.any(one => one.original.bits != word_of(656)) { continue }
    expect event.all(one => 654 <= one.value <= 658)
    intact_events += 1
  }

  expect intact_events > 1400
}
