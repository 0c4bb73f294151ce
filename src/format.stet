// How a temperature is laid out on the wire: one word, with the data in its high bits and the
// check bits below them.

pub const max_word_bits = 32

// Each check bit doubles the work of weighing a noisy reading.
pub const max_check_bits = 8

pub type DataBits = Int where 1 <= it < max_word_bits
pub type CheckBits = Int where 1 <= it <= max_check_bits

// A bit for each check, which is set if the check fails.
pub type Syndrome = u8

// One check bit. Together with the data bits in `covers`, it has an even or an odd number of ones.
pub data Check { covers: u32, is_odd: Bool = false }

pub type FormatError = wrong_check_count(Int) | word_too_wide(Int) | check_outside_data(Int)

pub FormatError is Shown {
  fn text(self) -> Text {
    match self {
      :wrong_check_count(n) => "a format needs 1 to {max_check_bits} check bits, not {n}"
      :word_too_wide(n) => "a word holds at most {max_word_bits} bits, not {n}"
      :check_outside_data(i) => "check {i} covers a bit that the data doesn't have"
    }
  }
}

pub type Format {
  pub readonly data_bits: DataBits,
  pub readonly check_bits: CheckBits,
  // Whether the data is in two's complement.
  pub readonly is_signed: Bool,
  // Check i is bit i of the word.
  pub readonly checks: List<Check>,
} where data_bits + check_bits <= max_word_bits and checks.size == check_bits

// A format with any parity checks, such as those of a Hamming code.
pub fn Format.new(data_bits: DataBits, checks: [Check], is_signed: Bool = false) -> Format
    fails FormatError {
  claim if succeeds {
    result.data_bits == data_bits and result.checks == checks and result.is_signed == is_signed
  }

  check_bits = CheckBits.of(checks.size) else fail :wrong_check_count(checks.size)
  if data_bits + check_bits > max_word_bits { fail :word_too_wide(data_bits + check_bits) }
  if checks.find_where(check => check.covers >> data_bits != 0) is some(i) {
    fail :check_outside_data(i)
  }

  Format { data_bits, check_bits, is_signed, checks }
}

// A format with one even parity bit over all the data.
pub fn Format.even_parity(data_bits: DataBits, is_signed: Bool = false) -> Format {
  claim result.data_bits == data_bits and result.check_bits == 1 and result.is_signed == is_signed
  claim result.checks[0].covers == (1 << data_bits) - 1 and not result.checks[0].is_odd

  checks: List<Check> = [Check { covers: u32((1 << data_bits) - 1) }]
  Format { data_bits, check_bits: 1, is_signed, checks }
}

// A format whose check bits are a CRC that starts at zero and isn't reflected. The polynomial
// includes its top term, so x^4 + x + 1 is 0b10011.
pub fn Format.crc(data_bits: DataBits, polynomial: u32, is_signed: Bool = false) -> Format
    fails FormatError {
  claim if succeeds {
    result.data_bits == data_bits and result.is_signed == is_signed
  }

  degree = Int((polynomial >> 1).bit_width())
  prove polynomial == 0 or polynomial >> degree == 1 by bits
  var checks = List.filled(degree, Check { covers: 0 })
  var remainder = u32(1) << degree
  for bit in 0..data_bits {
    invariant if polynomial == 0 { remainder == 1 << bit } else { remainder >> degree <= 1 }

    if remainder >> degree != 0 { remainder ^= polynomial }
    prove polynomial == 0 or remainder >> degree == 0
    for i, edit check in checks { check.covers |= ((remainder >> i) & 1) << bit }
    remainder <<= 1
  }

  Format.new(data_bits, checks, is_signed)
}

pub fn Format.word_bits(self) -> Int { @data_bits + @check_bits }

pub fn Format.min_value(self) -> Int {
  if @is_signed { -(1 << (@data_bits - 1)) } else { 0 }
}

pub fn Format.max_value(self) -> Int { @min_value() + (1 << @data_bits) - 1 }

// The chance of each value, when nothing is known.
internal inline fn Format.uniform_chance(self) -> F64 { 1.0 / F64(1 << @data_bits) }

// Whether the data bits can spell this value.
pub spec fn Format.can_spell(self, value: Int) -> Bool {
  half = 1 << (@data_bits - 1)
  if @is_signed { -half <= value < half } else { 0 <= value < 2 * half }
}

claim every format: Format, value: Int {
  format.can_spell(value) == (format.min_value() <= value <= format.max_value())
}

// The word that a sender puts on the wire, or none if the value doesn't fit the data bits.
pub fn Format.encode(self, value: Int) -> u32? {
  claim (result is not none) == @can_spell(value)
  claim if result is some(word) { @value_of(word) == value }

  if value < @min_value() or value > @max_value() { return none }
  unchecked = u32(value.floor_mod(1 << @data_bits) << @check_bits)
  unchecked | @syndrome(unchecked)
}

// The value that a word's data bits spell, whether or not it passes parity.
pub fn Format.value_of(self, word: u32) -> i32 {
  claim @can_spell(result)
  claim Int(result).floor_mod(1 << @data_bits) == (word >> @check_bits) % (1 << @data_bits)

  field = Int(word >> @check_bits) & ((1 << @data_bits) - 1)
  i32(if field > @max_value() { field - (1 << @data_bits) } else { field })
}

pub fn Format.passes_parity(self, word: u32) -> Bool {
  claim result == every i in 0..@check_bits { @holds(i, word) }

  @syndrome(word) == 0
}

internal fn Format.syndrome(self, word: u32) -> Syndrome {
  claim (result == 0) == every i in 0..@check_bits { @holds(i, word) }
  claim result < 1 << @check_bits

  var failed: Syndrome = 0
  for i, check in @checks {
    invariant (failed == 0) == every done in 0..i { @holds(done, word) }
    invariant failed < 1 << i

    ones = ((word >> @check_bits) & check.covers).count_ones() + Int((word >> i) & 1)
    failed |= u8((ones & 1) ^ Int(check.is_odd)) << i
  }

  failed
}

// Whether check bit i, with the data bits that it covers, has the count of ones that it should.
spec fn Format.holds(self, i: Int, word: u32) -> Bool {
  check = @checks.get(i) else return true
  ones = ((word >> @check_bits) & check.covers).count_ones() + (word >> i) % 2
  (ones % 2 == 1) == check.is_odd
}
