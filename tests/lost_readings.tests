// Readings that never arrived, from a sensor so quiet that the search is sure what they were.

import cellmend { Decoded, Decoder, Format, Mark, Model, Options, Reading, Thresholds }

const twelve_bits = Format.even_parity(12)
const lost = Reading.lost(13)
const doubtful_400 = (i32(400), Mark.doubtful)

fn word_of(value: Int) -> u32 {
  twelve_bits.encode(value) else panic("the value is in range")
}

fn good(count: Size) -> List<Reading> { List.filled(count, Reading.uniform(word_of(400), 13, 40)) }

fn quiet_model() -> Frozen<Model> {
  Model.learn([List.filled(1000, i32(400)) + List.filled(1000, i32(401))])
}

fn shown(results: [Decoded]) -> List<(i32, Mark)> { results.map(one => (one.value, one.mark)) }

fn received(count: Size) -> List<(i32, Mark)> { List.filled(count, (i32(400), Mark.received)) }

// The results of these readings, between five good ones and five more, which have to be received.
fn between_good(
  readings: [Reading],
  model: Frozen<Model> = quiet_model(),
  options: Options = Options {},
) -> List<Decoded> {
  results = cellmend.decode(twelve_bits, model, good(5) + readings + good(5), options)
  expect shown(results.first_items(5)) == received(5)
  expect shown(results.last_items(5)) == received(5)
  results[5..results.size - 5]
}

test "a dead wire's readings are doubtful from the first, which keeps its certainty" {
  results = cellmend.decode(twelve_bits, quiet_model(), good(5) + List.filled(20, lost))
  expect shown(results) == received(5) + List.filled(20, doubtful_400)
  expect results[5].certainty.is_near(0.999, 0.0005)
}

test "one lost reading is doubtful, however sure its neighbors make it" {
  results = between_good([lost])
  expect shown(results) == [doubtful_400]
  expect results[0].certainty > 0.999
}

test "a reading with no confidence is lost, however it was made and whatever it spells" {
  from_llrs = Reading.from_llrs([0.0; 13])
  readings = [
    each(Reading.uniform(word_of(400), 13, 0), from_llrs),
    each(Reading.new(word_of(900), [0; 13]), from_llrs),
  ]

  results = between_good(readings)
  expect shown(results) == [doubtful_400, doubtful_400]
  expect results.map(one => one.original) == readings
}

test "a reading with 1 dB in any one bit isn't lost" {
  var confidence = [u8(0); 13]
  confidence[each(0..13)] = 1
  expect shown(between_good([Reading.new(word_of(400), confidence)])) == [(400, :repaired)]
}

test "a lost reading is doubtful even when no certainty is asked for" {
  (model, options) = (Model.untrained(1), Options { thresholds: Thresholds { certain: 0.0 } })
  expect shown(between_good([lost], model, options)) == [doubtful_400]

  alone = cellmend.decode(twelve_bits, model, [lost, lost, lost], options)
  expect alone.map(one => one.mark) == [:doubtful, :doubtful, :doubtful]
}

test "with no delay, a lost reading is doubtful at its own push" {
  var decoder = Decoder.new(twelve_bits, quiet_model(), Options { delay: 0 })
  results = (good(5) + [lost, lost, lost]).map(reading => {
    decoder.push(reading) else panic("nothing waits when there's no delay")
  })

  expect shown(results) == received(5) + List.filled(3, doubtful_400)
  expect decoder.drain() is none
}

test "lost readings are doubtful on both sides of a drain" {
  var decoder = Decoder.new(twelve_bits, quiet_model()), results = List<Decoded>()
  for burst in [good(5) + [lost], [lost] + good(1)] {
    for reading in burst {
      if decoder.push(reading) is some(one) { results.push(one) }
    }

    while decoder.drain() is some(one) { results.push(one) }
  }

  expect shown(results) == received(5) + [doubtful_400, doubtful_400] + received(1)
}

test "a lone spike that did arrive is still repaired, just short of being confidently received" {
  spike = Reading.uniform(word_of(656), 13, 29)
  expect shown(between_good([spike], Model.untrained(1))) == [(400, :repaired)]
}
