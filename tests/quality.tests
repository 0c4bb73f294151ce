// How well the decoder mends readings on the simulated rig. Its model has only seen a healthy cell.

import random

import cellmend { Decoded, Format, Model, Options }
import /demo/rig { Wire }
import ./cases { twelve_bits }

const count = 4000
const noisy = Wire { noise: 0.4, burst_noise: 0.8 }

data Trial { format: Format, truth: List<i32>, results: List<Decoded> }

fn healthy(seed: Int) -> List<i32> {
  var rng = random.new(seed)
  rig.healthy_cell(edit rng, count)
}

fn learned() -> Frozen<Model> { Model.learn([healthy(1)]) }

// A healthy cell's temperatures, plus an event.
fn with_event(extra: fn(Int) -> Int) -> List<i32> {
  base = healthy(2)
  List.filled_by(count, at => i32(base[at] + extra(at)))
}

fn run(format: Format, model: Frozen<Model>, truth: [i32], options: Options = Options {}) -> Trial {
  var rng = random.new(3)
  readings = noisy.carry(edit rng, format, truth)
  Trial { format, truth, results: cellmend.decode(format, model, readings, options) }
}

// Counts the results that pass a test, which is given each one's error in counts.
fn Trial.count(self, matches: fn(Decoded, Int) -> Bool) -> Int {
  var found = 0
  for at, one in @results {
    found += Int(matches(one, (Int(one.value) - @truth[at]).abs()))
  }

  found
}

fn Trial.wrong(self) -> Int { @count((_, error) => error > 0) }

fn Trial.wrong_on_arrival(self) -> Int {
  var wrong = 0
  for at, one in @results {
    wrong += Int(@format.value_of(one.original.bits) != @truth[at])
  }

  wrong
}

fn Trial.badly_wrong_without_doubt(self) -> Int {
  @count((one, error) => F64(error) > rig.counts_per_degree and one.mark is not :doubtful)
}

test "nineteen damaged readings in twenty are mended exactly, with few left doubtful" {
  trial = run(Format.crc(12, each(0b11, 0b1011, 0b1_0011)), learned(), healthy(2))
  expect trial.wrong_on_arrival() > count / 12
  expect trial.wrong() < trial.wrong_on_arrival() / 20
  expect trial.count((one, _) => one.mark is :doubtful) < count / 25
  expect trial.count((one, error) => error > 0 and one.mark is not :doubtful) <= count / 1000
}

test "learning helps, and so does the delay" {
  best = run(twelve_bits, learned(), healthy(2)).wrong()
  expect best < run(twelve_bits, Model.untrained(16), healthy(2)).wrong()
  expect best < run(twelve_bits, learned(), healthy(2), Options { delay: 0 }).wrong()
}

test "real jumps show at the very reading where they happen" {
  height = each(24, 256, 1000)
  trial = run(twelve_bits, learned(), with_event(at => at / 20 % 2 * height))
  var shown = 0
  for at in 20..count by 20 {
    shown += Int((trial.results[at].value - trial.truth[at]).abs() <= 2)
  }

  expect shown >= 190
  expect trial.badly_wrong_without_doubt() == 0
}

test "an accelerating rise is followed all the way" {
  trial = run(twelve_bits, learned(), with_event(at => (at % 100).pow(2) / 4))
  expect trial.wrong() < trial.wrong_on_arrival() / 4
  expect trial.badly_wrong_without_doubt() <= count / 2000
}

test "certainties predict how many results are wrong" {
  trial = run(twelve_bits, learned(), with_event(at => at / 20 % 2 * 300), Options {
    candidates: each(4, 12),
  })

  predicted = trial.results.sum(one => 1.0 - one.certainty)
  expect (F64(trial.wrong()) - predicted).abs() < 3.0 * predicted.sqrt()
}
