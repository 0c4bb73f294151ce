// Slow and obvious versions of what the package does quickly.

import ./format { Format }
import ./model { Model, Trend, trend_count }
import ./reading { Reading }
import ./steps { bucket_of }

// The chance of each value, from the lowest up, given only this reading.
pub fn wire_chances(format: Format, reading: Reading) -> List<F64> {
  var odds = List<F64>()
  for value in format.min_value()..=format.max_value() {
    errors = (format.encode(value) else panic("the value is in range")) ^ reading.bits
    var decibels = 0
    for bit, confidence in reading.confidence() {
      if (errors >> bit) & 1 == 1 { decibels += confidence }
    }

    odds.push(F64(10).pow(-F64(decibels) / 10.0))
  }

  normalized(odds)
}

// The chance of each value of `readings[at]`, given all the readings. It's the textbook
// forward-backward algorithm, with a state for every value and trend, and nothing pruned.
pub fn smoothed_chances(format: Format, model: Model, readings: [Reading], at: Size) -> List<F64> {
  wire = readings.map(reading => wire_chances(format, reading))
  values = 1 << format.data_bits
  var forward = List.filled(values, [0.0; trend_count])
  for value in 0..values {
    odds = model.grid.odds_of(i32(format.min_value() + value))
    forward[value][Int(Trend.unknown)] = odds * wire[0][value]
  }

  for time in 1..=at {
    var next = List.filled(values, [0.0; trend_count])
    each_transition(model, values, (from, before, to, after, chance) => {
      next[to][after] += forward[from][before] * chance * wire[time][to]
    })

    forward = next
  }

  var backward = List.filled(values, [1.0; trend_count])
  for time in reverse at + 1..readings.size {
    var earlier = List.filled(values, [0.0; trend_count])
    each_transition(model, values, (from, before, to, after, chance) => {
      earlier[from][before] += chance * wire[time][to] * backward[to][after]
    })

    backward = earlier
  }

  normalized(List.filled_by(values, value => {
    Trend.all.sum(trend => forward[value][Int(trend)] * backward[value][Int(trend)])
  }))
}

fn each_transition(model: Model, values: Int, visit: fn(Int, Int, Int, Int, F64)) {
  for from in 0..values {
    for to in 0..values {
      (strides, share) = model.grid.round(to - from)
      bucket = bucket_of(strides)
      for before, chance in model.chances_of(bucket) {
        visit(from, before, to, Int(model.trend_of(bucket)), share * chance)
      }
    }
  }
}

fn normalized(weights: [F64]) -> List<F64> {
  total = weights.sum()
  weights.map(weight => weight / total)
}
