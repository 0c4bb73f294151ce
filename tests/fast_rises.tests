// Real fast rises and falls, with models that have seen only healthy cells.

import random { Rng }

import cellmend { Model }
import /demo/rig
import ./cases { findings, intact, twelve_bits, up_to }

// A model from an hour of each of these cells.
fn learned_from(edit rng: Rng, cells: Size) -> Frozen<Model> {
  Model.learn(List.filled_by(cells, _ => rig.healthy_cell(edit rng, 36_000)))
}

// Each recording has ten readings at a level, and then forty that each change by `slope`. Returns
// how many of those come out wrong, and how many of the wrong ones are marked repaired.
fn errors_on_slopes(
  edit rng: Rng,
  model: Frozen<Model>,
  slope: Int,
  recordings: Size,
) -> (Int, Int) {
  var wrong = 0, repaired = 0
  for _ in 0..recordings {
    level = rng.between(320, 720) + max(-40 * slope, 0)
    truth = List.filled_by(50, at => i32(level + slope * max(at - 9, 0)))
    readings = rig.flip_bits(edit rng, twelve_bits, truth, 0.04, 14)
    for at, one in cellmend.decode(twelve_bits, model, readings) {
      if at < 10 or one.value == truth[at] { continue }
      wrong += 1
      repaired += Int(one.mark is :repaired)
    }
  }

  (wrong, repaired)
}

test "a peak that arrived intact fails the cell, however long the log" {
  set_time_limit(120s)
  var rng = random.new(1)
  model = learned_from(edit rng, each(1, 10, 96))
  values = List.filled_by(31, at => max(548 - 12 * (at - 15).abs(), 416))
  (results, report) = cellmend.decode_and_report(twelve_bits, model, intact(values, 20), up_to(531))
  expect results.map(one => Int(one.value)) == values
  expect findings(report) == (:failed, 14, 14)
}

test "a noisy rise is mended, however long the log" {
  set_time_limit(120s)
  var rng = random.new(1)
  model = learned_from(edit rng, each(1, 10, 96))

  // About 4,600 of the 12,000 arrive wrong.
  (wrong, repaired) = errors_on_slopes(edit rng, model, slope: 16, recordings: 300)
  expect wrong <= 3500 and repaired <= 60
}

test "a rise or fall of any pace comes through about as well after a long log as with none" {
  set_time_limit(120s)
  var rng = random.new(each(1, 2))
  long = learned_from(edit rng, 10)
  untrained = Model.untrained(u32(long.usual_step))
  for slope in [3, -3, 6, -10, 16, -16, 40] {
    wrong = [long, untrained].map(model => {
      var wire = random.new(3)
      errors_on_slopes(edit wire, model, slope, recordings: 40).0
    })

    expect wrong[0] <= wrong[1] * 5 / 4
  }
}
