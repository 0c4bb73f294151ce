// Whether the decoder finds a cell's level and holds on to it, when the receiver can't tell which
// bits were hit. Each damaged word then has more explanations than there's room for candidates.

import random

import cellmend { Format, Mark, Model, Options }
import /demo/rig
import ./cases { intact, sent, twelve_bits, untrained }

test "a second jump within the delay doesn't undo the repair at the first" {
  recording =
    intact([400; 3]) + [sent(1000, 14, flipped: 1 << 5)] + intact([1000; 4], 14) + intact([3000; 2])

  options = Options { delay: each(4, 12) }
  expect cellmend.decode(twelve_bits, untrained(), recording, options)[3].value == 1000
}

// A result's distance from the truth, in counts, and its mark.
data Outcome { error: Int, mark: Mark }

fn Outcome.is_far_off(self) -> Bool { F64(@error) > rig.counts_per_degree }

fn Outcome.misleads(self) -> Bool { @is_far_off() and @mark is not :doubtful }

// Decodes recordings of 30 readings, in which a healthy cell jumps at the tenth. The wire flips
// bits as often as the confidence says: 9% of them at 10 dB, and 4% at 14.
fn outcomes(
  data_bits: cellmend.DataBits,
  confidence: u8,
  options: Options,
  recordings: Size = 200,
) -> List<List<Outcome>> {
  format = Format.even_parity(data_bits)
  flip_chance = 1.0 / (1.0 + F64(10).pow(F64(confidence) / 10.0))
  var rng = random.new(1)
  model = Model.learn([rig.healthy_cell(edit rng, 4000)])
  List.filled_by(recordings, _ => {
    var truth = rig.healthy_cell(edit rng, 30)
    height = i32(rng.between(24, 1500))
    for edit value in truth[9..] { value += height }
    readings = rig.flip_bits(edit rng, format, truth, flip_chance, confidence)
    results = cellmend.decode(format, model, readings, options)
    List.filled_by(truth.size, at => {
      Outcome { error: (Int(results[at].value) - truth[at]).abs(), mark: results[at].mark }
    })
  })
}

fn count(recordings: [List<Outcome>], matches: fn(Outcome) -> Bool) -> Int {
  recordings.sum(recording => recording.count(matches))
}

test "a longer delay leaves no more results wrong" {
  set_time_limit(120s)
  (data_bits, confidence, candidates) = each((12, 14, 12), (12, 10, 4), (16, 14, 4))
  short = outcomes(data_bits, u8(confidence), Options { delay: 4, candidates: u8(candidates) })
  long = outcomes(data_bits, u8(confidence), Options { delay: 24, candidates: u8(candidates) })
  expect count(long, one => one.error > 0) <= count(short, one => one.error > 0)
  expect count(long, one => one.misleads()) <= count(short, one => one.misleads())
}

// The values that come out after a jump from 400, when each of its twenty words has one bad bit.
fn after_damaged_jump(level: Int, delay: u8) -> List<Int> {
  recording =
    intact([400; 3]) + List.filled_by(20, at => sent(level, 14, flipped: u32(1) << (at % 7)))

  results = cellmend.decode(twelve_bits, untrained(), recording, Options { delay })
  results[3..].map(one => Int(one.value))
}

test "a lasting jump isn't repaired away when each of its words has one bad bit" {
  level = each(912, 1424, 2448)

  // Even the unpruned search takes the jump's first two readings for the old level.
  expect after_damaged_jump(level, delay: 4)[2..] == List.filled(18, level)
}

test "with less delay, that jump shows as soon as the same readings have arrived" {
  (level, delay) = (each(912, 1424, 2448), each(0..4))
  expect after_damaged_jump(level, u8(delay))[6 - delay..] == List.filled(14 + delay, level)
}

// A result that isn't doubtful has a certainty of 0.99, so at most 1 in 100 of them may be off.
test "it finds the level in a word of any width, and is seldom sure of a wrong one" {
  set_time_limit(120s)
  (data_bits, confidence) = each((16, 10), (12, 10), (16, 14), (24, 14), (31, 14))
  recordings = outcomes(data_bits, u8(confidence), Options { candidates: each(12, 4) })
  undoubted = count(recordings, one => one.mark is not :doubtful)
  expect undoubted >= 6000 / 5
  expect count(recordings, one => one.misleads()) <= undoubted / 100
  expect count(recordings, one => one.is_far_off()) <= 6000 * 4 / 100
}

test "whatever the delay, it has nearly always found a level ten readings after a jump" {
  set_time_limit(120s)
  (data_bits, confidence) = each((16, 10), (24, 14))
  recordings = outcomes(data_bits, u8(confidence), Options { delay: each(0, 1, 2) })
  expect recordings.count(recording => recording[19..].any(one => one.is_far_off())) <= 200 / 10
}

test "a first reading that two values explain equally well is doubtful" {
  // One flipped bit would make this word either 400 or 402, and the readings after it are 401.
  format = Format.even_parity(each(12, 16, 24))
  recording = [sent(400, 20, flipped: 1 << 2, format: format)] + intact([401; 4], 40, format)
  expect cellmend.decode(format, untrained(), recording)[0].mark is :doubtful
}

test "a result that isn't doubtful is seldom wrong, wherever it comes in a recording" {
  set_time_limit(120s)
  recordings = outcomes(each(16, 24), each(14, 17), Options {}, recordings: 1000)
  expect count(recordings, one => one.mark is :doubtful) <= 30_000 / 4
  for at in 0..30 {
    undoubted = recordings.map(recording => recording[at]).filter(one => one.mark is not :doubtful)

    // Few of a jump's first results are undoubted, and the search can still leave their value out.
    most = if at == 9 { recordings.size / 100 } else { undoubted.size * 2 / 100 }
    expect undoubted.count(one => one.error > 0) <= most
  }
}
