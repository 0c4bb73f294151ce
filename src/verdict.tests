fn judged(bits: u32, confidence: Confidence, value: i32, certainty: F64) -> (i32, Mark) {
  reading = Reading.new(bits, [99, 99, confidence, 99, 99])
  decoded = judge(Format.even_parity(4), Thresholds {}, reading, Estimate { value, certainty })
  (decoded.value, decoded.mark)
}

// 0b0101_0 is a 5 that passes parity, and 0b0101_1 is a 5 that doesn't.
test judged {
  0b0101_0, 30, 9, 1.0       => (5, :received)
  0b0101_0, 29, 9, 1.0       => (9, :repaired)
  0b0101_0, 29, 9, 0.98      => (9, :doubtful)
  0b0101_0, 29, 5, 0.99      => (5, :received)
  0b0101_0, 29, 5, 0.98      => (5, :doubtful)
  0b0101_0, 29, 5, F64.nan() => (5, :doubtful)
  0b0101_0, 0, 5, 1.0        => (5, :repaired)
  0b0101_1, 99, 4, 1.0       => (4, :repaired)
  0b0101_1, 99, 5, 1.0       => (5, :repaired)
}
