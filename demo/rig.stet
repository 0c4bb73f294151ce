// A simulated test rig for the demo, the benchmark and the tests: a cell that warms and cools under
// load, a sensor, and a wire that runs past an inverter.

import random { Rng }

import ../cellmend { Format, Reading }

pub const counts_per_degree = 16.0

// A healthy cell's temperatures, in sensor counts.
pub fn healthy_cell(edit rng: Rng, count: Size) -> List<i32> {
  var celsius = 25.0, target = 25.0
  List.filled_by(count, at => {
    if at % 600 == 0 { target = 20.0 + 25.0 * rng.float() }
    celsius += (target - celsius) / 400.0
    measured = (celsius + 0.03 * rng.normal()) * counts_per_degree
    i32(measured.round().to_int() else panic("a temperature is finite"))
  })
}

// Each bit is sent as +1 or -1 volt, and the noise is Gaussian, in RMS volts. A burst begins at one
// word in fifty, and lasts for three on average.
pub data Wire { noise: F64, burst_noise: F64 }

// What a receiver that measures the noise makes of these values.
pub fn Wire.carry(self, edit rng: Rng, format: Format, values: [i32]) -> List<Reading> {
  var readings = List<Reading>(), is_in_burst = false
  for value in values {
    word = format.encode(value) else panic("the rig's temperatures fit the format")
    is_in_burst = rng.chance(if is_in_burst { 2.0 / 3.0 } else { 0.02 })
    noise = if is_in_burst { @burst_noise } else { @noise }
    llrs = List.filled_by(format.word_bits(), bit => {
      volts = 1.0 - 2.0 * F64((word >> bit) & 1) + noise * rng.normal()
      2.0 * volts / (noise * noise)
    })

    readings.push(Reading.from_llrs(llrs))
  }

  readings
}

// What a receiver makes of these values if it can't tell which bits were hit.
pub fn flip_bits(
  edit rng: Rng,
  format: Format,
  values: [i32],
  flip_chance: F64,
  confidence: u8,
) -> List<Reading> {
  values.map(value => {
    var word = format.encode(value) else panic("the rig's temperatures fit the format")
    for bit in 0..format.word_bits() { word ^= u32(rng.chance(flip_chance)) << bit }
    Reading.uniform(word, format.word_bits(), confidence)
  })
}

// A cell that takes Gaussian steps with a standard deviation of `step`. At each one, it's also
// drawn back toward `home` by the share `pull` of the distance.
pub fn wandering_cell(edit rng: Rng, count: Size, step: F64, home: F64, pull: F64) -> List<i32> {
  var level = home
  List.filled_by(count, _ => {
    level += step * rng.normal() + pull * (home - level)
    i32(level.round().to_int() else panic("a temperature is finite"))
  })
}

// What's wrong with a weak word: Gaussian noise, in RMS volts, or no confidence in its lowest bits.
pub type Weakness = noise(F64) | unknown_bits(Size)

// A wire that gives some good words and then some weak ones, over and over.
pub data Spells { good: Size, weak: Size, weakness: Weakness }

pub fn Spells.carry(self, edit rng: Rng, format: Format, values: [i32]) -> List<Reading> {
  List.filled_by(values.size, at => {
    is_weak = at % (@good + @weak) >= @good
    match @weakness {
      :noise(volts) => {
        noise = if is_weak { volts } else { 0.3 }
        Wire { noise, burst_noise: noise }.carry(edit rng, format, [values[at]])[0]
      }
      :unknown_bits(count) => {
        word = format.encode(values[at]) else panic("the rig's temperatures fit the format")
        confidence = List.filled_by(
          format.word_bits(),
          bit => u8(if is_weak and bit < count { 0 } else { 40 }),
        )
        Reading.new(word, confidence)
      }
    }
  })
}
