# Reviews

## 2027-01-08, at e47e3b3

Unless a case says otherwise, the format is `Format.even_parity(12)`, the model is `Model.untrained(1)`, and the options are the defaults. A bare number is the right word for that value, with 40 dB on every bit. Positions count from 0. The *unpruned search* is `smoothed_chances` in src/plain.tests, given the same model and the same readings.

### What I tried

- Phases: the ticket's seven cases, empty phases, a phase of lost readings, a phase after a breach or a concern, a jump at a phase's last reading, and the extreme limits and allowance. I found no bug in them.
- 12,000 random recordings, with formats of up to 32 bits, odd models, confidences from 0 to 255 dB and delays up to 255. No certainty was a NaN, a recording always gave a live decoder's results and report, and positions carried on into later phases.
- Results against known temperatures, for ten sensors of 12 to 24 bits on nine wires, with gaps and bursts. That found bug 1.
- Every CRC of 1 to 8 bits against long division, odd log-likelihood ratios, the demo, README.md's examples, and times as the delay or the candidates grow. All were as described.

### Bugs

**1. In a run of weak readings, doubtful ranges are far too narrow, so a hot cell can pass and a healthy one can fail.**

README.md says that such a range holds the true value with a chance of 0.99, that values left out by the search count against this, and that it may miss 1 time in 100 if the log and the confidences fit. In each case here the confidences are honest.

a. *A hot cell passes.* The upper limit is 410. Five of 400 are followed by the right words for `401 + i / 4`, for i in `0..60`, each with 0 dB on bits 0 to 5 and 40 dB on the rest. The last 20 are over the limit.
- Right: undecided, since those words only say that the value is from 384 to 415. That's the outcome with 48 or 255 candidates.
- Got: **passed**, with 65 within and none unsure. Result 64 is truly 415, and its range is 385 to 399. The unpruned search gives that range a chance of 0.48, and 0.07 to being over the limit.
- It scales. With i in `0..400`, 0 dB on bits 0 to 7 and a limit of 450, a cell that reaches 500 passes, even with 48 candidates. By default its last range is 384 to 392.

b. *A healthy cell fails.* The model is learned from one run of 6,001 readings that repeats 400, 400, 401, 402, 402, 401. The limits are 392 and 408, and the cell stays at 400. Five of 400 are followed by 100 of the word 768, with 0 dB on bits 0 to 5 and 40 dB on the rest, and then five of 400. That word is 400's, with its six unknown bits read as zeros.
- Right: not failed, since no reading shows the cell outside its limits. With 24, 48 or 255 candidates it's undecided.
- Got: **failed**, with 25 above and the first breach at 65. Result 100's range is 412 to 414. If the unknown bits are read as ones instead, the cell passes, though bits of 0 dB say nothing.

c. *It happens with plain Gaussian noise and a model that fits.* The cell takes Gaussian steps with a standard deviation of 1 count, and is drawn back toward 1,200 by 1/500 of the distance at each step. The model is learned from 100,000 such readings. Another 15,000 are sent as demo/rig.stet sends them, with a noise of 0.3 for 10 readings and then 2.0 for 20, over and over.
- Right: about 1 doubtful range in 100 misses, or fewer. With 48 candidates, 100 of 9,994 did.
- Got: **597 of 9,992**, or 6 in 100. Asking for a certainty of 0.9999 gave 53 of 10,001, where about 1 is allowed.
- With a's confidences in place of the noise, on 100 readings in every 105, it was 3,371 of 14,271, or 24 in 100.

**2. With `thresholds.certain` at 1, a range can leave out values that have a chance.** This is very unlikely to hurt anyone.

Five of 4 are followed by the right word for 4, with 0 dB on bits 0 and 1 and 160 dB on the rest, and then five of 4.
- Right: 0 to 4,095, as with 100 dB. NOTES.md says that such a range "leaves out no value that has any chance".
- Got: 4 to 4,095. It leaves out 0 to 3, which are far likelier than 4,095.

### For the owner to decide

I saw each of these. README.md or NOTES.md allows them, but they could hurt.

1. **The drain before a new phase can hide the start of a real jump.** The upper limit is 500. Five of 400 are followed by six right words for 656, with 20 dB on every bit. As one phase, the first 656 is received and above, and the cell fails there. If the phase ends after that reading, and the next allows 700, it comes out as 400, repaired, with a certainty of 0.999, and the cell passes both phases. Should a phase pass on a large repair that no later reading has checked?
2. **A reading that's all but lost can pass.** Take a word of zeros with 1 dB on its check bit and 0 on the rest, which says next to nothing of the temperature. Five of them, between two runs of five of 400, are all within a limit of 500, and the cell passes. One lost reading would leave it undecided. With a quiet sensor's model, three of them came out *repaired*. Should such words count as lost?
3. **A phase that's no longer than its allowance passes with nothing measured.** With an allowance of 2, two lost readings pass, with 0 within. Every new phase renews the allowance. Should a pass need a result that's within?
4. **A short real event can be repaired away in a cell that passes.** Between two runs of five of 400, with a limit of 500, one intact 656 at 29 dB comes out as 400, repaired. The cell also passes with four intact ones in a row at 14 dB. Should the report count the repairs that crossed a limit?
5. **A later phase's report can say failed, with no breach to point to.** After 600 against a limit of 500, a phase with a limit of 700 and one 600 reports 1 within, no first breach, and failed. The ticket says that the report "starts afresh". This is NOTES.md's open question, and `phase_outcome()` does say passed.
