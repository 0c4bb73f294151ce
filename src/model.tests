fn Model.chance(self, after: Trend, step: Step) -> F64 {
  (strides, share) = @grid.round(step)
  share * @chances[bucket_of(strides)][Int(after)]
}

fn repeating(pattern: [i32]) -> List<i32> { List.filled_by(3000, i => pattern[i % pattern.size]) }

test "it learns which step follows which" {
  model = Model.learn([repeating([400, 400, 401])])
  expect model.usual_step == 1
  expect model.chance(:steady, 1) > 0.99
  expect model.chance(:rising, -1) > 0.99
  expect model.chance(:falling, 0) > 0.99
  expect model.chance(:unknown, 0).is_near(1.0 / 3.0, 0.01)
}

test "the gap between two runs isn't a step" {
  expect Model.learn([[1, 1], [900, 900]]) == Model.learn([[1, 1], [], [1, 1], [7]])
}

test "a log of a steady cell still lets a fast rise go on" {
  model = Model.learn([repeating([400])])
  expect model.chance(:rising_fast, 6) > 100.0 * model.chance(:steady, 6)
  expect model.chance(:rising_fast, 6) > 2.0 * model.chance(:rising_fast, -6)
}

test "whatever the log, every step is possible, and the chances add up to 1" (run: List<i32>) {
  model = Model.learn([run, each([0, 0], [i32.min_value(), i32.max_value()])])
  for t in 0..trend_count {
    var total = 0.0
    for bucket, chances in model.chances {
      (low, high) = sizes_in(bucket)
      expect chances[t] > 1.0e-15
      total += chances[t] * F64(high - low)
    }

    expect total.is_near(1.0, 1.0e-9)
  }
}

test "a peak is the greatest chance in its range" (low: i8, width: u8) {
  model = Model.learn([repeating([0, 5, 10, -30])])
  for trend in Trend.all {
    chances = List.filled_by(Int(width) + 1, i => model.chance(trend, low + i))
    expect chances.max() == model.peak(trend, low, Int(low) + width)
  }
}

expect Model.learn([]) fails NothingToLearn {}
expect Model.learn([[], [5]]) fails NothingToLearn {}
expect Model.untrained(0).usual_step == 1
expect Model.untrained(u32.max_value()).chance(:leaping, 0) > 0.0

type Pattern = List<i8> where 2 <= it.size <= 50

test "no log, however long, rules out what common sense expects after a fast step" (
  pattern: Pattern,
  spike: i8,
) {
  // The spike is rare enough to be a fast step, and never goes on.
  round =
    List.filled_by(100, at => i32(pattern[at % pattern.size] / 32) + i32(Int(at == 50) * spike))
  model = Model.learn(List.filled(each(1, 200), round))
  untrained = Model.untrained(u32(model.usual_step))
  for trend in Trend.all.filter(trend => trend.pace >= 2) {
    (least, most) = if trend.pace == 2 { (2, 8) } else { (9, 64) }
    for times in least..=most {
      for step in [times * model.usual_step, -times * model.usual_step] {
        expect model.chance(trend, step) >= untrained.chance(trend, step) / 4.0
      }
    }
  }
}

test "a sensor's steps are as likely whatever its readings are multiplied by" (
  pattern: Pattern,
  multiplier: u16,
  offset: i16,
) {
  times = Int(multiplier) + 1
  run = List.filled_by(600, at => i32(pattern[at % pattern.size]) + i32(at / 7 % 2))
  (plain, scaled) =
    (Model.learn([run]), Model.learn([run.map(value => i32(value * times + offset))]))
  for trend in Trend.all {
    for step in -40..=40 {
      expect scaled.chance(trend, step * times) / plain.chance(trend, step) > 0.99
    }
  }
}
