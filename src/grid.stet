// Some sensors only move by multiples of a stride, as when they keep their value in a word's high
// bits. A model counts steps in strides, so that it's the same for them as for any other sensor.

import ./steps { Step }

pub type Stride = Int where 1 <= it < 1 << 32

// Fewer moves than this could share a factor by luck.
const least_moves = 8

// The stride has to fit this share of a log's moves, so that a stray reading doesn't hide it.
const fitting_share = 0.98

// The least chance of a step that's off the grid, however clean the log.
const least_off_chance = 0.001

// With no earlier reading to go by, a value off the log's grid has these odds. They're mild, since
// each cell may have an offset of its own.
const other_offset_odds = 0.01

pub data Grid {
  stride: Stride = 1,
  // One of the log's values.
  origin: i32 = 0,
  // How the chance of moving by some number of strides is shared: this much for the exact step,
  // and this much for each other step that rounds to it.
  on_share: F64 = 1.0,
  off_share: F64 = 0.0,
}

// The stride is the greatest common divisor of the log's commonest moves.
pub fn Grid.learn(runs: [List<i32>]) -> Grid {
  var counts = Map<u32, F64>(), steps = 0.0, moves = 0.0, origin: i32 = 0
  for run in runs {
    for at in 1..run.size {
      size = u32((Int(run[at]) - run[at - 1]).abs())
      steps += 1.0
      if size == 0 { continue }
      counts.get_or_insert(size, 0.0) += 1.0
      moves += 1.0
      origin = run[at]
    }
  }

  sizes = counts.entry_list().sorted_by(size => -size.value)
  var divisor: u32 = 0, fitting = 0.0
  for size in sizes {
    if fitting >= fitting_share * moves { break }
    divisor = divisor.gcd(size.key)
    fitting += size.value
  }

  if moves < F64(least_moves) or divisor < 2 { return Grid {} }
  off_steps = sizes.sum(size => if size.key % divisor == 0 { 0.0 } else { size.value })
  off_chance = max(off_steps / steps, least_off_chance)
  Grid {
    stride: divisor,
    origin,
    on_share: 1.0 - off_chance,
    off_share: off_chance / F64(divisor - 1),
  }
}

// The nearest whole number of strides, and this step's share of the chance of that.
pub inline fn Grid.round(self, step: Step) -> (Step, F64) {
  if @stride == 1 { return (step, 1.0) }
  strides = (step + @stride / 2).floor_div(@stride)
  (strides, if strides * @stride == step { @on_share } else { @off_share })
}

// How likely a value is when nothing is known, beside one that's on the log's grid.
pub inline fn Grid.odds_of(self, value: i32) -> F64 {
  if @stride == 1 or (Int(value) - @origin) % @stride == 0 { 1.0 } else { other_offset_odds }
}
