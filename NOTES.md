# Notes

## Open questions
- **What is on the wire?** SPEC.md names no word size or parity scheme, so the caller describes both.
- **When is a reading "confidently received"?** Taken to mean that every one of its bits, check bits too, reaches a confidence that the caller sets.
- **Is the delay a time?** Taken to be a count of later readings from the same cell, since the package has no clock.
- **Should neighboring cells inform each other?** Taken as no. One cell heating alone is what a test must not miss, so each cell has its own decoder.
- **Should a lone spike that passes parity, but has a weak bit, be kept?** It looks just like two flipped bits, so today it may be changed, and is then marked repaired or doubtful. Lowering `thresholds.confident` keeps more of them.

## Rules that must always hold
1. A confidently received reading that passes parity is never changed, however surprising its temperature.
2. Every altered value is marked as repaired or doubtful.
3. Exactly one result comes out for each reading, in order and within the stated delay.
4. Every result keeps the bits that arrived.
5. A real jump in temperature stays visible on a noisy wire, if the readings within the delay bear it out.
6. However long the test runs and however bad the noise, a decoder's memory doesn't grow.

## Other rules
- A reading with a bit of zero confidence is never marked received, even if its bits turn out right.
- A reading that passes parity and isn't changed can still be doubtful, if it wasn't confidently received.
- A confidently received reading that passes parity has a certainty of exactly 1, and its neighbors are decoded as if it were true.
- Decoding never changes the model, so a fault can't teach it to expect faults.
- Learning fails if no run has two readings.
- Pushing may go on after a drain, and the decoder still remembers the earlier readings.
