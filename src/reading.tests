test "a reading is as confident as its weakest bit" {
  reading = Reading.new(0b101, [40, 30, 50])
  expect reading.bits == 0b101 and reading.confidence() == [40, 30, 50]
  expect reading.is_confident(30) and not reading.is_confident(31)
}

test "a ratio's sign is the bit, and its size is the confidence" {
  reading = Reading.from_llrs([F64(1000).ln(), -F64(10).ln(), 0.0, -F64.infinity()])
  expect reading == Reading.new(0b1010, [30, 10, 0, 255])
}

expect Reading.uniform(0xffff_ffff, 32, 7) == Reading.new(0xffff_ffff, [7; 32])
expect Reading.lost(3).confidence() == [0, 0, 0]

test "ratios that all round to 0 dB make a lost reading" {
  expect Reading.from_llrs([0.0, -0.0, 0.11, -0.11]).is_lost()
  expect not Reading.from_llrs([0.0, 0.0, 0.0, each(0.12, -0.12)]).is_lost()
}

test "a malformed reading is refused" {
  expect Reading.new(0, []) fails :wrong_bit_count(0)
  expect Reading.new(0, [9; 33]) fails :wrong_bit_count(33)
  expect Reading.new(0b100, [9, 9]) fails :bits_outside_word
  expect Reading.from_llrs([1.0; 33]) fails :wrong_bit_count(33)
  expect Reading.from_llrs([1.0, F64.nan()]) fails :not_a_number(1)
}
