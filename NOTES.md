# Notes

## Open questions
None.

## Rules that must always hold
1. A confidently received reading that passes parity is never changed, however surprising its temperature.
2. Every altered value is marked as repaired or doubtful.
3. Exactly one result comes out for each reading, in order and within the stated delay.
4. Every result keeps the bits that arrived.
5. A reading that its neighbor bears out is never moved by more than twice the usual step. README.md defines "borne out", under Short jumps.
6. A value kept only by rule 5 is marked doubtful.
7. However long the test runs and however bad the noise, a decoder's memory doesn't grow.
8. No reading can make a decoder panic or loop forever.
9. A result's value fits the format, and its certainty is from 0 to 1.
10. A reading that never arrived is never marked received or repaired. README.md defines "lost", under Using it.
11. A result's range fits the format and holds its value, and a result is within only if its whole range is.
12. A cell never passes with a concern or a reading still waiting, and a failed cell stays failed. A new phase clears neither a concern nor a failure from the cell's outcome.
13. Limits, the allowance and starting a phase change no value, mark, certainty or range, nor when a result comes out.
14. Each result's standing goes by the limits of the phase in which its reading was pushed.
15. A longer log of healthy cells doesn't hide a real fast rise.
16. Lost readings alone never make an earlier result surer.
17. Where the log fits and the confidences are honest, certainties and ranges are right about as often as they say. Where the decoder can't tell, a range is wider and the cell undecided.

## Other rules
- A lasting jump stays visible on a noisy wire, even where its readings aren't sound. That's likely, and not guaranteed.
- Cells never inform each other, since one cell heating alone is what a test must not miss.
- A value kept only by rule 5 changes no other result: its neighbors aren't decoded as if it were true.
- A reading with a bit of zero confidence is never marked received, even if its bits turn out right.
- `Reading.from_llrs` rounds to whole decibels, so a word whose ratios are all under half a decibel (about 0.115) is lost.
- A reading that passes parity and isn't changed can still be doubtful, if it wasn't confidently received.
- A confidently received reading that passes parity has a certainty of exactly 1, which no other has, and its neighbors are decoded as if it were true.
- Decoding never changes the model, so a fault can't teach it to expect faults.
- With no earlier reading to go by, a coarse sensor's value is 100 times as likely to be a whole number of strides from the log's values as not.
- Learning fails if no run has two readings.
- Pushing may go on after a drain, and the decoder still remembers the earlier readings.
- A limit may lie outside the format's range. A lost reading is unsure even then.
- A refused reading has no position, and interrupts no breach or concern.
- A report's counts and positions stop at the largest Int, since a decoder mustn't panic. The outcome stays right.
- A decoder's `options` show the limits and the allowance of the phase under way.
- A phase with no readings is undecided, unless the cell has already failed. It doesn't keep a later phase from passing.
