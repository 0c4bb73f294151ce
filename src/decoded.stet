// A result as it leaves the package: the verdict on a reading, and where its true value lies.

import ./format { Format }
import ./range { Range }
import ./reading { Reading }
import ./verdict { Mark, Verdict, has_any_bit }

pub data Decoded {
  // The temperature, in the sensor's own counts.
  value: i32,
  mark: Mark,
  // The decoder's estimate of the chance that the value is right, from 0 to 1.
  certainty: F64,
  original: Reading,
  // Where the true value lies. It's the value alone, unless the result is doubtful.
  range: Range,
}

pub inline fn with_range(judged: Verdict, range: Range) -> Decoded {
  Verdict { value, mark, certainty, original } = judged
  Decoded { value, mark, certainty, original, range }
}

pub spec fn verdict_of(decoded: Decoded) -> Verdict {
  Decoded { value, mark, certainty, original, .. } = decoded
  Verdict { value, mark, certainty, original }
}

pub spec fn Decoded.has_fair_range(self, format: Format) -> Bool {
  Range { lowest, highest } = @range

  format.min_value() <= lowest <= @value <= highest <= format.max_value()
    and (if @mark is not :doubtful { lowest == highest })
    and (if not has_any_bit(@original) {
      lowest == format.min_value() and highest == format.max_value()
    })
}
