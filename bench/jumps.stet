// Measures how often a jump's first result misleads, which is to be wrong and not doubtful. It
// prints the rows of MEASUREMENTS.md's tables, in about twenty minutes on four cores.

import parallel
import random { Rng }

import cellmend { CandidateLimit, DataBits, Format, Model, Options }
import ../demo/rig

// The receiver can't tell which bits were hit. Odds of 14 dB are 25 to 1.
const flip_chance = 0.04
const confidence: u8 = 14

// In counts, as a standard deviation.
const sensor_noise = 0.5

const readings_per_level = 10

type Heights =
  // Up or down, by a number of counts from 1 to the whole range.
  | any_height
  | up_to(Int)
  | exactly(Int)
  // Up from the lower half of the range, by 32 counts to a third of the range.
  | large_rise

fn Heights.label(self) -> Text {
  match self {
    :any_height => "any"
    :up_to(most) => "1 to {most}"
    :exactly(height) => "exactly {height.with_commas()}"
    :large_rise => "large rise"
  }
}

// The levels before and after a jump, from 0 to `top`.
fn Heights.draw(self, edit rng: Rng, top: Int) -> (Int, Int) {
  height = match self {
    :any_height => rng.between(1, top)
    :up_to(most) => rng.between(1, most)
    :exactly(counts) => counts
    :large_rise => {
      before = rng.between(0, top / 2)
      return (before, before + rng.between(32, top / 3))
    }
  }

  low = rng.between(0, top - height)
  if rng.chance(0.5) { (low, low + height) } else { (low + height, low) }
}

// What the sensor reports of a steady level. It saturates at the ends of its range.
fn sensed(edit rng: Rng, format: Format, level: Int, count: Size) -> List<i32> {
  List.filled_by(count, _ => {
    measured = F64(level) + sensor_noise * rng.normal()
    i32(measured.round().to_int_clamped(0, format.max_value()))
  })
}

data Trial {
  data_bits: DataBits,
  heights: Heights,
  // Each jump has a recording of its own.
  jumps: Size,
  candidates: CandidateLimit = 12,
  // Which result of each recording is judged.
  at: Size = readings_per_level,
}

// How many of those results mislead. Each delay, model and number of candidates is given the same
// recordings.
fn Trial.misleading(self, delay: u8, is_learned: Bool) -> Int {
  format = Format.even_parity(@data_bits)
  var rng = random.new(1), count = 0
  calm_log = sensed(edit rng, format, 400, 4000)
  model = if is_learned { Model.learn([calm_log]) } else { Model.untrained(1) }
  for _ in 0..@jumps {
    (before, after) = @heights.draw(edit rng, format.max_value())
    truth = [before, after].flat_map(level => sensed(edit rng, format, level, readings_per_level))
    readings = rig.flip_bits(edit rng, format, truth, flip_chance, confidence)

    // The result is out before any later reading could change it.
    heard = readings.first_items(@at + 1 + delay)
    results = cellmend.decode(format, model, heard, Options { delay, candidates: @candidates })
    count += Int(results[@at].value != truth[@at] and results[@at].mark is not :doubtful)
  }

  count
}

// The tables' columns, each a delay and whether the model is learned.
const columns: [(u8, Bool); 4] = [(4, false), (4, true), (0, false), (0, true)]

fn Trial.per_thousand(self) -> List<F64> {
  parallel.map(columns, ((delay, is_learned)) => {
    1000.0 * F64(@misleading(delay, is_learned)) / F64(@jumps)
  })
}

// The highest rate in each column, among the heights that are a power of two.
fn worst_power_of_two(data_bits: DataBits) -> List<F64> {
  var worst = List.filled(columns.size, 0.0)
  for bit in 0..data_bits {
    trial = Trial { data_bits, heights: :exactly(1 << bit), jumps: 3000 }
    for column, rate in trial.per_thousand() { worst[column] = max(worst[column], rate) }
  }

  worst
}

fn print_row(first: Str, second: Str, rates: [F64]) {
  figures = rates.map(rate => rate.to_fixed(if rate < 9.95 { 1 } else { 0 }))
  Console.print("| {first} | {second} | {figures.join(" | ")} |")
}

fn main() {
  for data_bits in [DataBits(12), 16, 24, 31] {
    for heights in [Heights.any_height, :large_rise, :up_to(255)] {
      trial = Trial { data_bits, heights, jumps: 30_000 }
      print_row("{data_bits}", heights.label(), trial.per_thousand())
    }

    print_row("{data_bits}", "worst power of two", worst_power_of_two(data_bits))
    start = Trial { data_bits, heights: :any_height, jumps: 30_000, at: 0 }
    print_row("{data_bits}", "(start of a recording)", start.per_thousand())
  }

  for heights in [Heights.any_height, :up_to(255), :exactly(1 << 21)] {
    for candidates in [CandidateLimit(12), 48, 255] {
      trial = Trial { data_bits: 24, heights, jumps: 3000, candidates }
      print_row(heights.label(), "{candidates}", trial.per_thousand())
    }
  }
}
