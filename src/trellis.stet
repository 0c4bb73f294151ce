// The forward-and-backward search over the last few readings, also known as fixed-lag smoothing.
// Each reading is stepped forward once, and each estimate steps back from the newest reading.

import ./column { Column, Weights }
import ./format { Format }
import ./model { Model }
import ./reading { Reading }
import ./search { Candidate, CandidateLimit, Search, Unlisted }
import ./verdict { Estimate }

pub type Trellis {
  model: Frozen<Model>,
  // The chance of each value, when nothing is known.
  any_value: F64,
  search: Search,
  // A ring that has the readings within the delay, and the one before them.
  columns: List<Column>,
  newest: Size = 0,
  // The backward weights of the column that a pass has reached, and of the one after it.
  backward: Weights,
  later: Weights,
}

pub fn Trellis.new(
  format: Format,
  take model: Frozen<Model>,
  delay: u8,
  limit: CandidateLimit,
) -> Trellis {
  Trellis {
    model,
    any_value: 1.0 / F64(1 << format.data_bits),
    search: Search.new(format, limit),
    columns: List.filled(Int(delay) + 2, Column.new(limit)),
    backward: Weights.new(limit),
    later: Weights.new(limit),
  }
}

// Adds a reading whose value is beyond question.
pub fn Trellis.add_known(edit self, value: i32) {
  @newest = @position(@columns.size - 1)
  @columns.edit_two(@position(0), @position(1), (edit column, edit previous) => {
    found = [Candidate { value, wire_chance: 1.0 }]
    column.step_forward(@model, @any_value, previous, found, Unlisted {})
  })
}

// Adds a reading that may be damaged.
pub fn Trellis.add_noisy(edit self, reading: Reading) {
  @newest = @position(@columns.size - 1)
  @columns.edit_two(@position(0), @position(1), (edit column, edit previous) => {
    (leader, rival) = previous.anchors(@model)
    @search.run(@model, reading, leader, [rival, none])
    unlisted = @search.unlisted(@model, leader, @any_value)
    column.step_forward(@model, @any_value, previous, @search.found(), unlisted)
  })
}

// The best value for the reading that has `age` readings after it, which is at most the delay.
pub fn Trellis.estimate(edit self, age: Size) -> Estimate {
  start = @newest_that_matters(age)
  @columns[@position(start)].start_backward(edit @backward)
  for at in start + 1..=age {
    swap(edit @backward, edit @later)
    next = @columns[@position(at - 1)]
    @columns[@position(at)].step_backward(@model, @any_value, next, @later, edit @backward)
  }

  @column(age).estimate(@backward)
}

// The age at which a backward pass can start. A settled reading needs none, and two in a row fix
// both the value and the trend, so that nothing after them can matter.
fn Trellis.newest_that_matters(self, age: Size) -> Size {
  if @column(age).is_settled() { return age }
  for at in reverse 0..age - 1 {
    if @column(at).is_settled() and @column(at + 1).is_settled() { return at }
  }

  0
}

inline fn Trellis.column(self, age: Size) -> read Column { @columns[@position(age)] }

inline fn Trellis.position(self, age: Size) -> Size {
  if age <= @newest { @newest - age } else { @newest + @columns.size - age }
}
