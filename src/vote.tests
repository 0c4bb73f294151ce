// Each word has one confidence for all its bits, and the oldest comes first.
fn winner(words: List<(u32, u8)>) -> u32 {
  var vote = Vote.new()
  for (bits, confidence) in words { vote.add(Reading.uniform(bits, 32, confidence)) }
  vote.word()
}

test "each bit goes to the majority, even if no reading has them all" {
  expect winner([(0b0111, 9), (0b1011, 9), (0x8000_000d, 9)]) == 0b1111
}

test "a confident reading outvotes weak and lost ones" {
  expect winner([(0x8000_0001, 30), (0b110, 5), (0b110, 5), (0, 0)]) == 0x8000_0001
}

test "the newer readings win a tie" {
  expect winner([(0b01, 9), (0b01, 9), (0b10, 9), (0b10, 9)]) == 0b10
}
