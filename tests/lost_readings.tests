// Readings that never arrived. Their results are doubtful, and they're no evidence for any other.

import random

import cellmend { Decoded, Decoder, Mark, Model, Options, Reading, Standing, Thresholds }
import /demo/rig
import ./cases {
  amid_calm, blurred, event_results, findings, intact, lost, push_and_drain, sent, shown,
  twelve_bits, untrained, up_to, with_confidence, word_of,
}

const doubtful_400 = (i32(400), Mark.doubtful)

// This sensor is so quiet that the search is sure what a lost reading was.
fn quiet_model() -> Frozen<Model> {
  Model.learn([List.filled(1000, i32(400)) + List.filled(1000, i32(401))])
}

fn received(count: Size) -> List<(i32, Mark)> { List.filled(count, (i32(400), Mark.received)) }

// The results of these readings, between five good ones and five more, which have to be received.
fn between_good(
  readings: [Reading],
  model: Frozen<Model> = quiet_model(),
  options: Options = Options {},
) -> List<Decoded> {
  event_results(cellmend.decode(twelve_bits, model, amid_calm(readings), options))
}

test "a dead wire's readings are doubtful from the first, which keeps its certainty" {
  results = cellmend.decode(twelve_bits, quiet_model(), intact([400; 5]) + List.filled(20, lost))
  expect shown(results) == received(5) + List.filled(20, doubtful_400)
  expect results[5].certainty.is_near(0.999, 0.0005)
}

test "one lost reading is doubtful, however sure its neighbors make it" {
  results = between_good([lost])
  expect shown(results) == [doubtful_400]
  expect results[0].certainty > 0.999
}

test "a reading with no confidence is lost, however it was made and whatever it spells" {
  from_llrs = Reading.from_llrs([0.0; 13])
  readings = [each(sent(400, 0), from_llrs), each(Reading.new(word_of(900), [0; 13]), from_llrs)]

  results = between_good(readings)
  expect shown(results) == [doubtful_400, doubtful_400]
  expect results.map(one => one.original) == readings
}

test "a reading with 1 dB in any one bit isn't lost" {
  faint = with_confidence(sent(400, 0), 1, bits: u32(1) << each(0..13))
  expect shown(between_good([faint])) == [(400, :repaired)]
}

test "1 dB in the check bit is enough to stand within, and to let the cell pass" {
  (confidence, standing) = each((1, Standing.within), (0, Standing.unsure))
  recording = amid_calm(List.filled(5, with_confidence(sent(0, 0), u8(confidence), bits: 1)))
  (results, report) = cellmend.decode_and_report(twelve_bits, untrained(), recording, up_to(500))
  expect shown(results[5..10]) == List.filled(5, doubtful_400)
  expect results[5..10].all(one => one.standing == standing)
  expect findings(report)
    == if confidence == 1 { (:passed, none, none) } else { (:undecided, none, 5) }
}

test "a lost reading is doubtful even when no certainty is asked for" {
  (model, options) = (untrained(), Options { thresholds: Thresholds { certain: 0.0 } })
  expect shown(between_good([lost], model, options)) == [doubtful_400]

  alone = cellmend.decode(twelve_bits, model, [lost, lost, lost], options)
  expect alone.map(one => one.mark) == [:doubtful, :doubtful, :doubtful]
}

test "with no delay, a lost reading is doubtful at its own push" {
  var decoder = Decoder.new(twelve_bits, quiet_model(), Options { delay: 0 })
  results = (intact([400; 5]) + [lost, lost, lost]).map(reading => {
    decoder.push(reading) else panic("nothing waits when there's no delay")
  })

  expect shown(results) == received(5) + List.filled(3, doubtful_400)
  expect decoder.drain() is none
}

test "lost readings are doubtful on both sides of a drain" {
  var decoder = Decoder.new(twelve_bits, quiet_model())
  before = push_and_drain(edit decoder, intact([400; 5]) + [lost])
  after = push_and_drain(edit decoder, [lost, sent(400)])
  expect shown(before + after) == received(5) + [doubtful_400, doubtful_400] + received(1)
}

test "a lone spike that did arrive is still repaired, just short of being confidently received" {
  spike = sent(656, 29)
  expect shown(between_good([spike], untrained())) == [(400, :repaired)]
}

test "a doubtful result stays so when lost readings follow it, and the cell is undecided" {
  weak = blurred(435, unknown: 0b1_0101_0010)
  recording = intact([419; 5]) + [weak] + List.filled(4, lost) + intact([419; 5])
  options = up_to(430, allowance: 4)
  (results, report) = cellmend.decode_and_report(twelve_bits, untrained(), recording, options)
  expect (results[5].mark, results[5].standing) == (:doubtful, :unsure)
  expect results[5].certainty.is_near(0.83, 0.01)
  expect results[5].range.has(411) and results[5].range.has(435)
  expect findings(report) == (:undecided, none, 5)
}

test "a lost reading doesn't settle a coin toss" {
  var rng = random.new(each(1..5))
  model = Model.learn([rig.wandering_cell(edit rng, 100_000, step: 8.0, home: 0.0, pull: 0.0)])
  recording = intact([418; 5]) + [blurred(436, unknown: 0b100_1000), lost]
  result = cellmend.decode(twelve_bits, model, recording)[5]
  expect result.mark is :doubtful and result.certainty.is_near(0.5, 0.05)
  expect result.range.has(400) and result.range.has(436)
}
