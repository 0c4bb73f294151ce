# Notes

## Open questions
1. Should a word that never arrived always be doubtful? Today it's marked repaired if the model is sure enough. With a sensor that seldom changes, the first ten readings of a dead wire come out repaired, at the last value.
2. Should a sound reading with no neighbor to bear it out be doubtful when it's moved far? Today a lone spike that passes parity with 29 dB on every bit can be repaired away, with a certainty near 1. Marking it doubtful would also flag true repairs of double errors.
3. Should the first results of a recording, and those beside a jump, always be doubtful unless they're confidently received? Today they get the search's certainty, which the bounded list of candidates can overstate there. README.md has the rates.

## Rules that must always hold
1. A confidently received reading that passes parity is never changed, however surprising its temperature.
2. Every altered value is marked as repaired or doubtful.
3. Exactly one result comes out for each reading, in order and within the stated delay.
4. Every result keeps the bits that arrived.
5. A reading that its neighbor bears out is never moved by more than twice the usual step. README.md defines "borne out", under Short jumps.
6. A value kept only by rule 5 is marked doubtful.
7. However long the test runs and however bad the noise, a decoder's memory doesn't grow.
8. No reading can make a decoder panic or loop forever.
9. A result's value fits the format, and its certainty is from 0 to 1.

## Other rules
- A lasting jump stays visible on a noisy wire, even where its readings aren't sound. That's likely, and not guaranteed.
- Cells never inform each other, since one cell heating alone is what a test must not miss.
- A value kept only by rule 5 changes no other result: its neighbors aren't decoded as if it were true.
- A reading with a bit of zero confidence is never marked received, even if its bits turn out right.
- A reading that passes parity and isn't changed can still be doubtful, if it wasn't confidently received.
- A confidently received reading that passes parity has a certainty of exactly 1, and its neighbors are decoded as if it were true.
- Decoding never changes the model, so a fault can't teach it to expect faults.
- Learning fails if no run has two readings.
- Pushing may go on after a drain, and the decoder still remembers the earlier readings.
