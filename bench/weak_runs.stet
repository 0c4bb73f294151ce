// Measures how often a doubtful range misses the true value in runs of weak readings, and how wide
// it is. It prints the rows of MEASUREMENTS.md's table, in about two minutes.

import parallel
import random

import cellmend { Format, Model }
import ../demo/rig { Spells }

data Trial {
  wire: Spells,
  // The standard deviation of the cell's steps, in counts.
  step: F64 = 1.0,
  readings: Size = 100_000,
}

// The width of each doubtful range, from the narrowest, and how many of them missed.
fn Trial.measure(self) -> (List<Int>, Int) {
  format = Format.even_parity(12)
  var rng = random.new(1), widths = List<Int>(), missed = 0
  log = rig.wandering_cell(edit rng, 100_000, @step, home: 1200.0, pull: 1.0 / 500.0)
  truth = rig.wandering_cell(edit rng, @readings, @step, home: 1200.0, pull: 1.0 / 500.0)
  for at, one in cellmend.decode(format, Model.learn([log]), @wire.carry(edit rng, format, truth)) {
    if one.mark is not :doubtful { continue }
    widths.push(Int(one.range.highest) - one.range.lowest + 1)
    missed += Int(not one.range.has(truth[at]))
  }

  (widths.sorted(), missed)
}

fn Trial.row(self) -> Text {
  (widths, missed) = @measure()
  weakness = match @wire.weakness {
    :noise(volts) => "noise of {volts}"
    :unknown_bits(count) => "low {count} bits unknown"
  }

  figures = [
    "{@wire.weak} in {@wire.good + @wire.weak}",
    "{@step}",
    (1000.0 * F64(missed) / F64(widths.size)).to_fixed(1),
    widths[widths.size / 2].with_commas(),
  ]

  "| {weakness} | {figures.join(" | ")} |"
}

fn main() {
  bursts = Spells { good: 10, weak: 20, weakness: :noise(2.0) }
  blurs = Spells { good: 5, weak: 100, weakness: :unknown_bits(6) }
  long_blurs = Spells { good: 5, weak: 1000, weakness: :unknown_bits(9) }
  long_noise = Spells { good: 5, weak: 1000, weakness: :noise(1.0) }
  trials = [bursts, long_noise, blurs, long_blurs].flat_map(wire => {
    [0.15, 1.0, 8.0].map(step => Trial { wire, step })
  })

  for row in parallel.map(trials, trial => trial.row()) { Console.print(row) }
}
