// Slow and obvious versions of what the package does quickly.

import /src/format { Format }
import /src/reading { Reading }

// The chance of each value, from the lowest up, given only this reading.
pub fn wire_chances(format: Format, reading: Reading) -> List<F64> {
  var odds = List<F64>()
  for value in format.min_value()..=format.max_value() {
    errors = (format.encode(value) else panic("the value is in range")) ^ reading.bits
    var decibels = 0
    for bit, confidence in reading.confidence() {
      if (errors >> bit) & 1 == 1 { decibels += confidence }
    }

    odds.push(F64(10).pow(-F64(decibels) / 10.0))
  }

  normalized(odds)
}

fn normalized(weights: [F64]) -> List<F64> {
  total = weights.sum()
  weights.map(weight => weight / total)
}
