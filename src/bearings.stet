// Whether the trellis can be trusted about the cell's level, in a run of weak readings.
//
// A wide span learns nothing from its readings' middle bits, and a narrow one does. So when most of
// the chance has been spread widely, as at the start of a recording, the trellis can settle on a
// wrong level with a few right bits. Until a vote among the readings bears its level out, ranges
// take in every value that the vote allows.

import ./column { Column }
import ./format { Format }
import ./model { Model }
import ./range { Range }
import ./reading { Reading }
import ./vote { Vote }

// Values are spread widely if they cover more than this many usual steps.
const wide_steps = 32

// The trellis is adrift once this much of the chance is spread widely.
const adrift_chance = 0.25

// Weak readings say little each, so this vote has a long memory.
const fading = 0.97

// A bit is decided by a margin of this many decibels.
const deciding_margin = 20.0

// The vote among the readings since the trellis went adrift, if it has.
pub type Bearings { vote: Vote? = none }

pub fn Bearings.new() -> Bearings { Bearings {} }

// Takes in the newest reading, which isn't lost, and its column.
pub fn Bearings.add(edit self, format: Format, model: Model, reading: Reading, column: Column) {
  if not column.weak_run.has_begun() {
    @vote = none
    return
  }

  width = wide_steps * model.usual_step
  is_spread = column.chance_wider_than(width) > adrift_chance
  if is_spread and @vote is none { @vote = Vote.new(fading) }
  if edit @vote is some(vote) { vote.add(reading) }
  allowed = @allowed(format) else return
  leader = column.leader() else return
  is_borne_out = Int(allowed.highest) - allowed.lowest <= width and allowed.has(leader.value)
  if is_borne_out and not is_spread { @vote = none }
}

// The value that the vote spells, if the trellis is adrift.
pub fn Bearings.level(self, format: Format) -> i32? {
  @vote.map(vote => format.value_of(vote.word()))
}

// The values that have the high bits that the vote has decided, if the trellis is adrift.
pub fn Bearings.allowed(self, format: Format) -> Range? {
  claim if result is some(range) {
    format.can_spell(range.lowest) and format.can_spell(range.highest)
  }

  vote = try @vote
  var open_bits = 0
  for bit in 0..format.data_bits {
    if vote.margin_of(format.check_bits + bit) < deciding_margin { open_bits = bit + 1 }
  }

  level = Int(format.value_of(vote.word()))
  lowest = level - (level - format.min_value()) % (1 << open_bits)
  Range {
    lowest: i32(lowest),
    highest: i32(min(lowest + (1 << open_bits) - 1, format.max_value())),
  }
}
