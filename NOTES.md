# Notes

## Open questions
- **What is on the wire?** SPEC.md names no word size or parity scheme, so the caller describes both.
- **When is a reading "confidently received"?** Taken to mean that every one of its bits, check bits too, reaches a confidence that the caller sets.
- **Is the delay a time?** Taken to be a count of later readings from the same cell, since the package has no clock.
- **Should neighboring cells inform each other?** Taken as no. One cell heating alone is what a test must not miss, so each cell has its own decoder.

## Rules that must always hold
1. A confidently received reading that passes parity is never changed, however surprising its temperature.
2. Every altered value is marked as repaired or doubtful.
3. Exactly one result comes out for each reading, in order and within the stated delay.
4. Every result keeps the bits that arrived.
5. A real jump in temperature stays visible, even on a noisy wire.
6. However long the test runs and however bad the noise, a decoder's memory doesn't grow.
