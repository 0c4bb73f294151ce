// Times the decoder on an hour of a 96-cell pack at ten samples a second, over several wires.

import random

import cellmend { Format, Model }
import ../demo/rig { Wire }

const cells = 96
const samples = 36_000

fn main() {
  Console.print(
    "check bits  noise  ns each  wrong before  wrong after  doubtful  wrong, not doubtful"
  )
  for polynomial in [u32(0b11), 0b1011, 0x107] {
    for noise in [0.1, 0.4, 0.6] {
      measure(Format.crc(12, polynomial), Wire { noise, burst_noise: 2.0 * noise })
    }
  }
}

fn measure(format: Format, wire: Wire) {
  var rng = random.new(1)
  model = Model.learn([rig.healthy_cell(edit rng, samples)])
  var elapsed = 0s, wrong_before = 0, wrong = 0, doubtful = 0, undoubted = 0
  for _ in 0..cells {
    truth = rig.healthy_cell(edit rng, samples)
    readings = wire.carry(edit rng, format, truth)
    start = Clock.monotonic()
    results = cellmend.decode(format, model, readings)
    elapsed += Clock.monotonic() - start
    for at, one in results {
      wrong_before += Int(format.value_of(one.original.bits) != truth[at])
      wrong += Int(one.value != truth[at])
      doubtful += Int(one.mark is :doubtful)
      undoubted += Int(one.value != truth[at] and one.mark is not :doubtful)
    }
  }

  row = [
    "{format.check_bits}".pad_start(10),
    "{wire.noise}".pad_start(7),
    "{elapsed.micros() * 1000 / (cells * samples)}".pad_start(9),
    percent(wrong_before).pad_start(14),
    percent(wrong).pad_start(13),
    percent(doubtful).pad_start(10),
    percent(undoubted).pad_start(21),
  ]

  Console.print(row.join(""))
}

fn percent(count: Int) -> Text { "{(100.0 * F64(count) / F64(cells * samples)).to_fixed(3)}%" }
