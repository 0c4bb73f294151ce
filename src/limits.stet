// A cell's temperature limits, and where a range stands against them.

import ./range { Range }

pub type Standing =
  // The whole range is inside the limits.
  | within
  // The whole range is past the upper limit, or the lower one.
  | above
  | below
  // The range is partly inside or on both sides, or the reading was lost.
  | unsure

// In the sensor's own counts. A value that's equal to a limit is inside.
pub type Limits { pub readonly lower: Int?, pub readonly upper: Int? }
  where are_in_order(lower, upper)

pub const no_limits = Limits { lower: none, upper: none }

// The lower limit is above the upper, so that no value could be inside.
pub data CrossedLimits { lower: Int, upper: Int }

pub CrossedLimits is Shown {
  fn text(self) -> Text {
    "the lower limit, {@lower}, is above the upper limit, {@upper}"
  }
}

pub fn Limits.new(lower: Int? = none, upper: Int? = none) -> Limits fails CrossedLimits {
  claim fails == (lower is some(low) and upper is some(high) and low > high)
  claim if succeeds { result.lower == lower and result.upper == upper }

  if lower is some(low) and upper is some(high) and low > high {
    fail CrossedLimits { lower: low, upper: high }
  }

  Limits { lower, upper }
}

fn are_in_order(lower: Int?, upper: Int?) -> Bool {
  not (lower is some(low) and upper is some(high) and low > high)
}

internal inline fn Limits.standing_of(self, range: Range) -> Standing {
  (lower, upper) = (@lower else Int.min_value(), @upper else Int.max_value())
  if range.lowest > upper {
    :above
  } else if range.highest < lower {
    :below
  } else if lower <= range.lowest and range.highest <= upper {
    :within
  } else {
    :unsure
  }
}

pub spec fn Limits.is_exceeded_by(self, value: Int) -> Bool {
  @upper is some(upper) and value > upper
}

pub spec fn Limits.is_undercut_by(self, value: Int) -> Bool {
  @lower is some(lower) and value < lower
}
