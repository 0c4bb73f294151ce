// Readings that never arrived, from a sensor so quiet that the search is sure what they were.

import cellmend { Decoded, Decoder, Mark, Model, Options, Reading, Thresholds }
import ./cases { amid_calm, intact, lost, sent, twelve_bits, untrained, with_confidence, word_of }

const doubtful_400 = (i32(400), Mark.doubtful)

fn quiet_model() -> Frozen<Model> {
  Model.learn([List.filled(1000, i32(400)) + List.filled(1000, i32(401))])
}

fn shown(results: [Decoded]) -> List<(i32, Mark)> { results.map(one => (one.value, one.mark)) }

fn received(count: Size) -> List<(i32, Mark)> { List.filled(count, (i32(400), Mark.received)) }

// The results of these readings, between five good ones and five more, which have to be received.
fn between_good(
  readings: [Reading],
  model: Frozen<Model> = quiet_model(),
  options: Options = Options {},
) -> List<Decoded> {
  results = cellmend.decode(twelve_bits, model, amid_calm(readings), options)
  expect shown(results.first_items(5)) == received(5)
  expect shown(results.last_items(5)) == received(5)
  results[5..results.size - 5]
}

test "a dead wire's readings are doubtful from the first, which keeps its certainty" {
  results = cellmend.decode(twelve_bits, quiet_model(), intact([400; 5]) + List.filled(20, lost))
  expect shown(results) == received(5) + List.filled(20, doubtful_400)
  expect results[5].certainty.is_near(0.999, 0.0005)
}

test "one lost reading is doubtful, however sure its neighbors make it" {
  results = between_good([lost])
  expect shown(results) == [doubtful_400]
  expect results[0].certainty > 0.999
}

test "a reading with no confidence is lost, however it was made and whatever it spells" {
  from_llrs = Reading.from_llrs([0.0; 13])
  readings = [each(sent(400, 0), from_llrs), each(Reading.new(word_of(900), [0; 13]), from_llrs)]

  results = between_good(readings)
  expect shown(results) == [doubtful_400, doubtful_400]
  expect results.map(one => one.original) == readings
}

test "a reading with 1 dB in any one bit isn't lost" {
  faint = with_confidence(sent(400, 0), 1, bits: u32(1) << each(0..13))
  expect shown(between_good([faint])) == [(400, :repaired)]
}

test "a lost reading is doubtful even when no certainty is asked for" {
  (model, options) = (untrained(), Options { thresholds: Thresholds { certain: 0.0 } })
  expect shown(between_good([lost], model, options)) == [doubtful_400]

  alone = cellmend.decode(twelve_bits, model, [lost, lost, lost], options)
  expect alone.map(one => one.mark) == [:doubtful, :doubtful, :doubtful]
}

test "with no delay, a lost reading is doubtful at its own push" {
  var decoder = Decoder.new(twelve_bits, quiet_model(), Options { delay: 0 })
  results = (intact([400; 5]) + [lost, lost, lost]).map(reading => {
    decoder.push(reading) else panic("nothing waits when there's no delay")
  })

  expect shown(results) == received(5) + List.filled(3, doubtful_400)
  expect decoder.drain() is none
}

test "lost readings are doubtful on both sides of a drain" {
  var decoder = Decoder.new(twelve_bits, quiet_model()), results = List<Decoded>()
  for burst in [intact([400; 5]) + [lost], [lost] + intact([400])] {
    for reading in burst {
      if decoder.push(reading) is some(one) { results.push(one) }
    }

    while decoder.drain() is some(one) { results.push(one) }
  }

  expect shown(results) == received(5) + [doubtful_400, doubtful_400] + received(1)
}

test "a lone spike that did arrive is still repaired, just short of being confidently received" {
  spike = sent(656, 29)
  expect shown(between_good([spike], untrained())) == [(400, :repaired)]
}
