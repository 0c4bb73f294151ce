// The values that a result may really have had.

import ./format { Format }

// Both ends are included.
pub data Range { lowest: i32, highest: i32 }

pub inline fn Range.has(self, value: Int) -> Bool { @lowest <= value <= @highest }

pub inline fn only(value: i32) -> Range { Range { lowest: value, highest: value } }

pub fn whole(format: Format) -> Range {
  claim result.lowest == format.min_value() and result.highest == format.max_value()

  Range { lowest: i32(format.min_value()), highest: i32(format.max_value()) }
}
