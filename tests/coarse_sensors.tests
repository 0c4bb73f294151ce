// Sensors that only move by multiples of some number, as when their value is in a word's high bits.

import random

import cellmend { Decoded, Format, Model, Range }
import /demo/rig
import ./cases { amid_calm, findings, intact, sent, shown, up_to }

const sixteen_bits = Format.even_parity(16)
const calm = sent(15_360, format: sixteen_bits)

fn blipping_model() -> Frozen<Model> {
  Model.learn([List.filled_by(30_000, at => i32(if at % 10 == 9 { 15_616 } else { 15_360 }))])
}

test "a step that the log shows is received, and fails the cell" {
  recording = amid_calm(intact([15_616], 20, sixteen_bits), calm)
  (results, report) =
    cellmend.decode_and_report(sixteen_bits, blipping_model(), recording, up_to(15_360))
  expect (results[5].value, results[5].mark) == (15_616, :received)
  expect findings(report) == (:failed, 5, 5)
}

test "a confident value that's off the sensor's steps is kept" {
  recording = amid_calm(intact([15_361], 40, sixteen_bits), calm)
  result = cellmend.decode(sixteen_bits, blipping_model(), recording)[5]
  expect (result.value, result.mark) == (15_361, :received)
}

test "a stride takes eight moves to learn" {
  (readings, usual_step) = each((9, 16), (8, 19))
  log = List.filled_by(readings, at => i32(400 + at % 2 * 16))
  expect Model.learn([log]).usual_step == usual_step
}

fn event_of(values: [Int]) -> List<Decoded> {
  recording = amid_calm(intact(values, 20, sixteen_bits), calm)
  cellmend.decode(sixteen_bits, blipping_model(), recording)[5..5 + values.size]
}

test "readings two strides apart bear each other out, and those three apart don't" {
  kept = event_of([48_128, 48_640])
  expect shown(kept) == [(48_128, :doubtful), (48_640, :doubtful)]
  expect kept.all(one => one.range == Range { lowest: 15_360, highest: one.value })
  expect shown(event_of([48_128, 48_896])) == [(15_360, :repaired), (15_616, :repaired)]
}

// For a slow cell whose readings are scaled and then moved, on a wire that flips 3.8% of bits: how
// many results are wrong and not doubtful, and how many are doubtful.
fn errors_and_doubts(multiplier: i32, offset: i32, count: Size) -> (Int, Int) {
  var rng = random.new(1)
  [log, truth] = [50_000, count].map(size => {
    cell = rig.wandering_cell(edit rng, size, step: 0.15, home: 60.0, pull: 1.0 / 200.0)
    cell.map(value => value * multiplier + offset)
  }) else panic("there are two runs")

  readings = rig.flip_bits(edit rng, sixteen_bits, truth, 0.038, 14)
  results = cellmend.decode(sixteen_bits, Model.learn([log]), readings)
  var misleading = 0
  for at, one in results {
    misleading += Int(one.value != truth[at] and one.mark is not :doubtful)
  }

  (misleading, results.count(one => one.mark is :doubtful))
}

test "a sensor with steps of 16 or 256 is seldom wrong without doubt" {
  set_time_limit(120s)
  (misleading, doubtful) = errors_and_doubts(each(1, 16, 256), offset: 0, count: 20_000)
  expect misleading <= 25 and doubtful <= 3500
}

test "any other size of step, from any offset, decodes about as well as steps of 1" {
  set_time_limit(120s)
  (multiplier, offset) = each((2, 1), (25, 0), (64, 37), (100, 7), (512, 511))
  (misleading, doubtful) = errors_and_doubts(i32(multiplier), i32(offset), count: 5000)
  expect misleading <= 7 and doubtful <= 875
}

test "a lasting jump that's off the sensor's steps still shows" {
  level = each(15_361, 15_617, 16_360)
  recording = List.filled(5, calm) + intact([level; 10], 20, sixteen_bits)
  results = cellmend.decode(sixteen_bits, blipping_model(), recording)
  expect results[5..].all(one => one.value == level)
}
