// Measures how often a range misses the true value, and how often a result is unsure, on the cells
// and the model of bench/main.stet. It prints the rows of MEASUREMENTS.md's table, in about two
// minutes.

import parallel
import random

import cellmend { Format, Limits, Model, Options, Reading }
import ../demo/rig { Wire }

const samples = 36_000

// A healthy cell stays well under 60 degrees, and often crosses 40.
const far_limit = 960
const crossed_limit = 640

data Trial {
  noise: F64,
  cells: Size = 96,
  lost_chance: F64 = 0.0,
  // The cell jumps up by this many counts, or back down, at every twentieth reading.
  jump: Int = 0,
}

data Counts {
  results: Int = 0,
  doubtful: Int = 0,
  // Ranges that don't hold the true value.
  missed: Int = 0,
  doubtful_missed: Int = 0,
  unsure: Int = 0,
  // Readings whose true value is over the limit.
  over: Int = 0,
  over_but_within: Int = 0,
}

fn Trial.measure(self, upper: Int) -> Counts {
  (format, wire) = (Format.even_parity(12), Wire { noise: @noise, burst_noise: 2.0 * @noise })
  options = Options { limits: Limits.new(upper: upper) }
  var rng = random.new(1), dropouts = random.new(2), counts = Counts {}
  model = Model.learn([rig.healthy_cell(edit rng, samples)])
  for _ in 0..@cells {
    var truth = rig.healthy_cell(edit rng, samples)
    for at, edit value in truth { value += i32(at / 20 % 2 * @jump) }
    var readings = wire.carry(edit rng, format, truth)
    for edit reading in readings {
      if dropouts.chance(@lost_chance) { reading = Reading.lost(format.word_bits()) }
    }

    for at, one in cellmend.decode(format, model, readings, options) {
      counts.results += 1
      counts.doubtful += Int(one.mark is :doubtful)
      counts.missed += Int(not one.range.has(truth[at]))
      counts.doubtful_missed += Int(one.mark is :doubtful and not one.range.has(truth[at]))
      counts.unsure += Int(one.standing is :unsure)
      counts.over += Int(truth[at] > upper)
      counts.over_but_within += Int(truth[at] > upper and one.standing is :within)
    }
  }

  counts
}

fn Trial.row(self, label: Str) -> Text {
  (far, crossed) = (@measure(far_limit), @measure(crossed_limit))
  figures = [
    per_thousand(far.doubtful, far.results),
    per_thousand(far.missed, far.results),
    per_thousand(far.doubtful_missed, far.doubtful),
    per_thousand(far.unsure, far.results),
    per_thousand(crossed.unsure, crossed.results),
    "{crossed.over_but_within} of {crossed.over.with_commas()}",
  ]

  "| {@noise} | {label} | {figures.join(" | ")} |"
}

fn per_thousand(count: Int, total: Int) -> Text {
  rate = 1000.0 * F64(count) / F64(total)
  rate.to_fixed(if rate < 0.995 { 2 } else if rate < 9.95 { 1 } else { 0 })
}

fn main() {
  trials: List<(Trial, Text)> = [
    (Trial { noise: 0.4 }, "healthy"),
    (Trial { noise: 0.6 }, "healthy"),
    (Trial { noise: 0.4, lost_chance: 0.01 }, "1% lost"),
    (Trial { noise: 0.4, jump: 160 }, "jumps"),
    (Trial { noise: 0.6, jump: 160 }, "jumps"),
  ]

  for row in parallel.map(trials, ((trial, label)) => trial.row(label)) { Console.print(row) }
}
