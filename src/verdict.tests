fn judged(bits: u32, confidence: Confidence, value: i32, certainty: F64) -> (i32, Mark) {
  reading = Reading.new(bits, [99, 99, confidence, 99, 99])
  alone = Neighbors { before: none, after: none }
  estimate = Estimate { value, certainty, spelled_certainty: 0.0 }
  decoded =
    judge(Format.even_parity(4), Thresholds {}, Model.untrained(1), reading, alone, estimate)
  (decoded.value, decoded.mark)
}

// 0b0101_0 is a 5 that passes parity, and 0b0101_1 is a 5 that doesn't.
test judged {
  0b0101_0, 30, 9, 1.0       => (5, :received)
  0b0101_0, 29, 9, 1.0       => (9, :repaired)
  0b0101_0, 29, 9, 0.98      => (9, :doubtful)
  0b0101_0, 29, 5, 0.99      => (5, :received)
  0b0101_0, 29, 5, 0.98      => (5, :doubtful)
  0b0101_0, 29, 5, F64.nan() => (5, :doubtful)
  0b0101_0, 0, 5, 1.0        => (5, :repaired)
  0b0101_1, 99, 4, 1.0       => (4, :repaired)
  0b0101_1, 99, 5, 1.0       => (5, :repaired)
}

// The verdict on a 5 that its neighbor bears out, when the search prefers this value.
fn borne_out(value: i32, certain: Chance) -> (i32, Mark, F64) {
  five = Reading.uniform(0b0101_0, 5, 15)
  neighbors = Neighbors { before: five, after: none }
  estimate = Estimate { value, certainty: 0.7, spelled_certainty: 0.2 }
  thresholds = Thresholds { certain }
  decoded = judge(Format.even_parity(4), thresholds, Model.untrained(1), five, neighbors, estimate)
  (decoded.value, decoded.mark, decoded.certainty)
}

test "a reading that's borne out may move by twice the usual step, and no more" {
  expect borne_out(3, certain: 0.5) == (3, :repaired, 0.7)
  expect borne_out(7, certain: 0.5) == (7, :repaired, 0.7)
  expect borne_out(each(2, 8), certain: each(0.0, 0.5)) == (5, :doubtful, 0.2)
}

test "a certainty that isn't a chance gives a doubtful result with a certainty of 0" {
  figure = each(F64.nan(), F64.infinity(), 1.5, -0.5)
  five = Reading.uniform(0b0101_0, 5, 15)
  neighbors = Neighbors { before: each(none, some(five)), after: none }
  estimate = Estimate { value: 9, certainty: figure, spelled_certainty: figure }
  thresholds = Thresholds { certain: 0.0 }
  decoded = judge(Format.even_parity(4), thresholds, Model.untrained(1), five, neighbors, estimate)
  expect decoded.mark is :doubtful and decoded.certainty == 0.0
}
