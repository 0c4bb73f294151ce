// Sensors whose next step depends on their last one, so that a model has a trend to learn.

import random { Rng }

import ./model { Model }

pub type Habit = ramp | sweep | ripple | stairs

pub fn Habit.values(self, edit rng: Rng, count: Size, start: Int) -> List<i32> {
  var value = start, direction = 1
  List.filled_by(count, at => {
    if rng.chance(0.1) { direction = -direction }
    value += match self {
      :ramp => rng.between(2, 4)
      :sweep => direction * rng.between(2, 4)
      :ripple => (1 - 2 * (at % 2)) * rng.between(3, 5)
      :stairs => at % 2 * 2
    }

    i32(value)
  })
}

pub fn Habit.model(self) -> Frozen<Model> {
  var rng = random.new(0)
  Model.learn([@values(edit rng, 3000, start: 0)])
}
