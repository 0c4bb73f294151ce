// Whether the decoder finds a cell's level and holds on to it, when the receiver can't tell which
// bits were hit. Each damaged word then has more explanations than there's room for candidates.

import cellmend { Format, Model, Options, Reading }

const twelve_bits = Format.even_parity(12)

fn sent(format: Format, value: Int, confidence: u8, flipped: u32 = 0) -> Reading {
  word = format.encode(value) else panic("the value is in range")
  Reading.uniform(word ^ flipped, format.word_bits(), confidence)
}

test "a second jump within the delay doesn't undo the repair at the first" {
  recording = List.filled(3, sent(twelve_bits, 400, 40))
    + [sent(twelve_bits, 1000, 14, flipped: 1 << 5)]
    + List.filled(4, sent(twelve_bits, 1000, 14))
    + List.filled(2, sent(twelve_bits, 3000, 40))

  options = Options { delay: each(4, 12) }
  expect cellmend.decode(twelve_bits, Model.untrained(1), recording, options)[3].value == 1000
}
