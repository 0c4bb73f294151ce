test "a parity bit makes the count of ones even, or odd" {
  expect Format.even_parity(4).encode(0b0111) == 0b0111_1
  expect Format.even_parity(4).encode(0b0101) == 0b0101_0
  expect Format.new(4, [Check { covers: 0b1111, is_odd: true }]).encode(0b0101) == 0b0101_1
}

test "a CRC is the remainder of long division" (value: u16) {
  (polynomial, degree) = each((0b11, 1), (0b1011, 3), (0b1_0011, 4), (0x107, 8))
  var remainder = Int(value) << degree
  for bit in reverse 0..16 {
    if remainder >> (bit + degree) == 1 { remainder ^= polynomial << bit }
  }

  expect Format.crc(16, u32(polynomial)).encode(value) == u32((Int(value) << degree) | remainder)
}

test "every value reads back, and one flipped bit fails parity" {
  format = Format.crc(6, 0b1011, is_signed: each(false, true))
  for value in format.min_value()..=format.max_value() {
    word = format.encode(value) else panic("the value is in range")
    expect format.value_of(word) == value and format.passes_parity(word)
    for bit in 0..9 { expect not format.passes_parity(word ^ (u32(1) << bit)) }
  }
}

test "the widest formats hold their extremes, and nothing beyond" {
  (is_signed, low, high) = each((false, 0, 0x7fff_ffff), (true, -0x4000_0000, 0x3fff_ffff))
  format = Format.even_parity(31, is_signed)
  for value in [low, high] {
    expect format.encode(value) is some(word) and format.value_of(word) == value
  }

  expect format.encode(low - 1) is none and format.encode(high + 1) is none
}

test "a format that can't work is refused" {
  expect Format.new(12, []) fails :wrong_check_count(0)
  expect Format.crc(31, each(0, 1)) fails :wrong_check_count(0)
  expect Format.crc(12, 0x1_1021) fails :wrong_check_count(16)
  expect Format.crc(12, 0xffff_ffff) fails :wrong_check_count(31)
  expect Format.crc(25, 0x107) fails :word_too_wide(33)
  expect Format.new(4, [Check { covers: 1 }, Check { covers: 16 }]) fails :check_outside_data(1)
}
