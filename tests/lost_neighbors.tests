// A lost reading says nothing, so it's no evidence for any value of an earlier reading.

import random

import cellmend { Model }
import /demo/rig
import ./cases { blurred, findings, intact, lost, twelve_bits, untrained, up_to }

test "a doubtful result stays so when lost readings follow it, and the cell is undecided" {
  weak = blurred(435, unknown: 0b1_0101_0010)
  recording = intact([419; 5]) + [weak] + List.filled(4, lost) + intact([419; 5])
  options = up_to(430, allowance: 4)
  (results, report) = cellmend.decode_and_report(twelve_bits, untrained(), recording, options)
  expect (results[5].mark, results[5].standing) == (:doubtful, :unsure)
  expect results[5].certainty.is_near(0.83, 0.01)
  expect results[5].range.has(411) and results[5].range.has(435)
  expect findings(report) == (:undecided, none, 5)
}

test "a lost reading doesn't settle a coin toss" {
  var rng = random.new(each(1..5))
  model = Model.learn([rig.wandering_cell(edit rng, 100_000, step: 8.0, home: 0.0, pull: 0.0)])
  recording = intact([418; 5]) + [blurred(436, unknown: 0b100_1000), lost]
  result = cellmend.decode(twelve_bits, model, recording)[5]
  expect result.mark is :doubtful and result.certainty.is_near(0.5, 0.05)
  expect result.range.has(400) and result.range.has(436)
}
