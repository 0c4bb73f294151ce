import ./tests/cases { lost, sent, shown, twelve_bits, with_confidence }

fn calm_model() -> Frozen<Model> {
  wobble: [i32; 9] = [0, 0, 1, 1, 0, 1, 2, 1, 0]
  Model.learn([List.filled_by(900, i => 400 + wobble[i % 9])])
}

fn decoded(recording: [Reading], delay: u8 = 4) -> List<(i32, Mark)> {
  shown(decode(twelve_bits, calm_model(), recording, Options { delay }))
}

test "a confident spike is never changed" {
  expect decoded([sent(400), sent(4095), sent(400)])[1] == (4095, :received)
}

test "one parity bit is enough to repair a wild value" {
  damaged = with_confidence(sent(400, flipped: 1 << 11), 5, bits: each(0, 1 << 11))
  expect decoded([sent(400), damaged, sent(400)])[1] == (400, :repaired)
}

test "two weak errors that slip past parity are repaired" {
  damaged = with_confidence(sent(400, flipped: 0xc00), 5, bits: 0xc00)
  expect decoded([sent(400), damaged, sent(401)])[1] == (400, :repaired)
}

test "later readings show that a weakly received jump is real" {
  jump = [sent(400), with_confidence(sent(912), 5, bits: (1 << 10) | 1), sent(912), sent(912)]
  expect decoded(jump)[1].0 == 912
  expect decoded(jump, delay: 0)[1] == (400, :repaired)
}

test "a reading that was lost during a jump is doubtful" {
  expect decoded([sent(400), lost, sent(912), sent(912)])[1].1 == :doubtful
}

test "a lost first reading is guessed from the ones after it" {
  (value, mark) = decoded([lost, sent(912), sent(912)])[0]
  expect 911 <= value <= 913 and mark is :doubtful
}

test "a dead wire gives only doubtful results, and the decoder recovers after it" {
  recovery = with_confidence(sent(2000), 5, bits: 2)
  results = decoded([sent(400)] + List.filled(600, lost) + [recovery])
  expect results[1..601].all(one => one.1 is :doubtful)
  expect results[601] == (2000, :received)
}

test "each result comes out exactly the delay after its reading" {
  delay = each(0, 1, 4, 255)
  var decoder = Decoder.new(twelve_bits, calm_model(), Options { delay: u8(delay) })
  for at in 0..300 {
    expect decoder.push(sent(at))?.value == if at < delay { none } else { some(i32(at - delay)) }
  }

  for at in 300 - delay..300 { expect decoder.drain()?.original == sent(at) }
  expect decoder.drain() is none
}

expect decoded([]) == []
expect decoded([Reading.lost(12)]) fails WrongWordSize { expected: 13, found: 12 }

test "certainties stay numbers through a long gap, with the longest delay and the widest model" {
  format = Format.even_parity(31)
  model = Model.learn([List.filled_by(1000, i => i32((i * i * 40_503_001) % (1 << 31)))])
  recording = [Reading.uniform(each(0, 1), 32, 255)] + List.filled(300, Reading.lost(32))
  results = decode(format, model, recording, Options { delay: 255, candidates: 4 })
  expect results[1..].all(one => one.mark is :doubtful and 0.0 < one.certainty < 0.001)
}
