// A run of weak readings, and all that the decoder does differently as one gets longer.
//
// Each column has the run that ends with its own reading. A reading that isn't weak ends the run,
// and a drain doesn't. The methods are in the order in which they take effect.

// A burst of noise seldom makes more weak readings in a row than this.
const burst_length = 4

// Nothing changes beyond this length, so the count stops there.
const long_length = 10

pub type WeakRun { length: u8 }

pub const no_run = WeakRun { length: 0 }

// The run after one more reading.
pub inline fn WeakRun.next(self, is_weak: Bool) -> WeakRun {
  if is_weak { WeakRun { length: u8(min(Int(@length) + 1, long_length)) } } else { no_run }
}

// From the first reading, a column is surveyed for spans if it may have dropped much. The trellis
// can also go adrift, and ranges then heed the vote in src/bearings.stet.
pub inline fn WeakRun.has_begun(self) -> Bool { @length > 0 }

// What's dropped adds up over a run. So from the second reading, the next column may drop only this
// part of the chance that a lone reading may.
pub inline fn WeakRun.share_of(self, droppable: F64) -> F64 { droppable / F64(max(@length, 1)) }

// From the fifth, many values are plausible all along. The last leader is then no guide to what was
// left out, and a level isn't new if the column before allowed for it.
pub inline fn WeakRun.has_outlasted_burst(self) -> Bool { @length > burst_length }

// From the tenth, each further weak reading is surveyed, however little it seems to drop.
pub inline fn WeakRun.is_long(self) -> Bool { @length >= long_length }
