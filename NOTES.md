# Notes

## Open questions
None.

## Rules that must always hold
1. A confidently received reading that passes parity is never changed, however surprising its temperature.
2. Every altered value is marked as repaired or doubtful.
3. Exactly one result comes out for each reading, in order and within the stated delay, with the bits that arrived.
4. A reading that its neighbor bears out is never moved by more than twice the usual step, and a value kept only for that reason is marked doubtful. README.md defines "borne out", under Short jumps.
5. However long the test runs and however bad the noise, a decoder's memory doesn't grow.
6. No reading can make a decoder panic or loop forever.
7. A result's range fits the format and holds its value, and its certainty is from 0 to 1. A result is within only if its whole range is.
8. A lost reading is no evidence. It's never marked received or repaired, and lost readings alone never make an earlier result surer. README.md defines "lost", under Decoding a cell's readings.
9. A cell never passes with a concern or a reading still waiting, and a failed cell stays failed. A new phase clears neither a concern nor a failure from the cell's outcome.
10. Each result's standing goes by the limits of the phase in which its reading was pushed. Limits, the allowance and starting a phase have no say in a value, mark, certainty or range, nor in when a result comes out.
11. A longer log of healthy cells doesn't hide a real fast rise.
12. Where the log fits and the confidences are honest, certainties and ranges are right about as often as they say. Where the decoder can't tell, a range is wider and the cell undecided.

## Other rules
- `Reading.from_llrs` rounds to whole decibels, so a word whose ratios are all under half a decibel (about 0.115) is lost.
- Only a confidently received reading that passes parity has a certainty of exactly 1. Its neighbors are decoded as if it were true.
- With no earlier reading to go by, a coarse sensor's value is 100 times as likely to be a whole number of strides from the log's values as not.
- Learning fails if no run has two readings.
- A limit may lie outside the format's range. A lost reading is unsure even then.
- A report's counts and positions stop at the largest Int, since a decoder mustn't panic.
- A decoder's `options` show the limits and the allowance of the phase under way.
