// Jumps that last for twenty readings, on wires so noisy that no reading is sound. The rule for
// short jumps never applies here, so only the search can keep them visible.

import random { Rng }

import cellmend { Model, Options, Reading }
import /demo/rig { Wire }
import ./cases { twelve_bits }

const jumps = 200
const length = 20

// Both wires damage about two words in five.
type Noise = gaussian | flips

fn Noise.carry(self, edit rng: Rng, truth: [i32]) -> List<Reading> {
  match self {
    :gaussian => Wire { noise: 0.6, burst_noise: 1.2 }.carry(edit rng, twelve_bits, truth)
      .map(reading => Reading.new(reading.bits, reading.confidence().map(level => min(level, 14))))
    // The receiver can't tell which bits were hit. Odds of 14 dB are 25 to 1.
    :flips => rig.flip_bits(edit rng, twelve_bits, truth, 1.0 / 26.0, 14)
  }
}

// For each jump, up or back down, whether each of its results is within half a degree of the truth.
fn shown(noise: Noise, height: Int, delay: u8) -> List<List<Bool>> {
  var rng = random.new(1)
  model = Model.learn([rig.healthy_cell(edit rng, 4000)])
  var truth = rig.healthy_cell(edit rng, (jumps + 1) * length)
  for at, edit value in truth { value += i32(at / length % 2 * height) }
  readings = noise.carry(edit rng, truth)
  expect not readings.any(reading => reading.is_confident(15))

  results = cellmend.decode(twelve_bits, model, readings, Options { delay })
  List.filled_by(jumps, jump => List.filled_by(length, since => {
    at = (jump + 1) * length + since
    F64((results[at].value - truth[at]).abs()) <= rig.counts_per_degree / 2.0
  }))
}

// A height of 256 is the hardest, since it often looks like the same two flipped bits every time.
test "a lasting jump shows at once and stays, though none of its readings is sound" {
  outcomes = shown(each(Noise.all), height: each(24, 256, 1000), delay: 4)
  expect outcomes.all(jump => jump.count(is_shown => is_shown) > length / 2)
  expect outcomes.count(jump => jump[0]) >= jumps * 80 / 100

  // The last few results may already show the next jump.
  expect outcomes.count(jump => not jump[3..length - 3].has(false)) >= jumps * 95 / 100
}

test "with no delay, it shows some readings late, and then stays" {
  outcomes = shown(each(Noise.all), height: each(24, 256, 1000), delay: 0)
  expect outcomes.count(jump => not jump[length / 2..].has(false)) >= jumps * 95 / 100
}
