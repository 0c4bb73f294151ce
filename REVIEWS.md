# Reviews

## 2027-01-08, at e47e3b3

Unless a case says otherwise, the format is `Format.even_parity(12)`, the model is `Model.untrained(1)`, and the options are the defaults. A bare number is the right word for that value, with 40 dB on every bit. Positions count from 0. The *unpruned search* is `smoothed_chances` in src/plain.tests, given the same model and the same readings.

### What I tried

- Phases: the ticket's seven cases, empty phases, a phase of lost readings, a phase after a breach or a concern, a jump at a phase's last reading, and the extreme limits and allowance. I found no bug in them.
- 12,000 random recordings, with formats of up to 32 bits, odd models, confidences from 0 to 255 dB and delays up to 255. No certainty was a NaN, a recording always gave a live decoder's results and report, and positions carried on into later phases.
- Results against known temperatures, for ten sensors of 12 to 24 bits on nine wires, with gaps and bursts. That found bug 1.
- Every CRC of 1 to 8 bits against long division, odd log-likelihood ratios, the demo, README.md's examples, and times as the delay or the candidates grow. All were as described.

### Bugs

**1. In a run of weak readings, doubtful ranges are far too narrow, so a hot cell can pass and a healthy one can fail.**

README.md says that such a range holds the true value with a chance of 0.99, that values left out by the search count against this, and that it may miss 1 time in 100 if the log and the confidences fit. In each case here the confidences are honest.

a. *A hot cell passes.* The upper limit is 410. Five of 400 are followed by the right words for `401 + i / 4`, for i in `0..60`, each with 0 dB on bits 0 to 5 and 40 dB on the rest. The last 20 are over the limit.
- Right: undecided, since those words only say that the value is from 384 to 415. That's the outcome with 48 or 255 candidates.
- Got: **passed**, with 65 within and none unsure. Result 64 is truly 415, and its range is 385 to 399. The unpruned search gives that range a chance of 0.48, and 0.07 to being over the limit.
- It scales. With i in `0..400`, 0 dB on bits 0 to 7 and a limit of 450, a cell that reaches 500 passes, even with 48 candidates. By default its last range is 384 to 392.

b. *A healthy cell fails.* The model is learned from one run of 6,001 readings that repeats 400, 400, 401, 402, 402, 401. The limits are 392 and 408, and the cell stays at 400. Five of 400 are followed by 100 of the word 768, with 0 dB on bits 0 to 5 and 40 dB on the rest, and then five of 400. That word is 400's, with its six unknown bits read as zeros.
- Right: not failed, since no reading shows the cell outside its limits. With 24, 48 or 255 candidates it's undecided.
- Got: **failed**, with 25 above and the first breach at 65. Result 100's range is 412 to 414. If the unknown bits are read as ones instead, the cell passes, though bits of 0 dB say nothing.

c. *It happens with plain Gaussian noise and a model that fits.* The cell takes Gaussian steps with a standard deviation of 1 count, and is drawn back toward 1,200 by 1/500 of the distance at each step. The model is learned from 100,000 such readings. Another 15,000 are sent as demo/rig.stet sends them, with a noise of 0.3 for 10 readings and then 2.0 for 20, over and over.
- Right: about 1 doubtful range in 100 misses, or fewer. With 48 candidates, 100 of 9,994 did.
- Got: **597 of 9,992**, or 6 in 100. Asking for a certainty of 0.9999 gave 53 of 10,001, where about 1 is allowed.
- With a's confidences in place of the noise, on 100 readings in every 105, it was 3,371 of 14,271, or 24 in 100.

**2. With `thresholds.certain` at 1, a range can leave out values that have a chance.** This is very unlikely to hurt anyone.

Five of 4 are followed by the right word for 4, with 0 dB on bits 0 and 1 and 160 dB on the rest, and then five of 4.
- Right: 0 to 4,095, as with 100 dB. NOTES.md says that such a range "leaves out no value that has any chance".
- Got: 4 to 4,095. It leaves out 0 to 3, which are far likelier than 4,095.

### For the owner to decide

I saw each of these. README.md or NOTES.md allows them, but they could hurt.

1. **The drain before a new phase can hide the start of a real jump.** The upper limit is 500. Five of 400 are followed by six right words for 656, with 20 dB on every bit. As one phase, the first 656 is received and above, and the cell fails there. If the phase ends after that reading, and the next allows 700, it comes out as 400, repaired, with a certainty of 0.999, and the cell passes both phases. Should a phase pass on a large repair that no later reading has checked?
2. **A reading that's all but lost can pass.** Take a word of zeros with 1 dB on its check bit and 0 on the rest, which says next to nothing of the temperature. Five of them, between two runs of five of 400, are all within a limit of 500, and the cell passes. One lost reading would leave it undecided. With a quiet sensor's model, three of them came out *repaired*. Should such words count as lost?
3. **A phase that's no longer than its allowance passes with nothing measured.** With an allowance of 2, two lost readings pass, with 0 within. Every new phase renews the allowance. Should a pass need a result that's within?
4. **A short real event can be repaired away in a cell that passes.** Between two runs of five of 400, with a limit of 500, one intact 656 at 29 dB comes out as 400, repaired. The cell also passes with four intact ones in a row at 14 dB. Should the report count the repairs that crossed a limit?
5. **A later phase's report can say failed, with no breach to point to.** After 600 against a limit of 500, a phase with a limit of 700 and one 600 reports 1 within, no first breach, and failed. The ticket says that the report "starts afresh". This is NOTES.md's open question, and `phase_outcome()` does say passed.

## 2027-01-08, a second review, at 3f066d9

The code hasn't changed since the review above, so its bugs stand, and aren't repeated. Its conventions hold here too. It looked mostly at phases and at doubtful ranges, so I looked at learning, and at results that are wrong and *not* doubtful.

### What I tried

- Healthy logs of 5,000 to 3.5 million readings, and then rises of 2 to 40 counts a reading. That found bug 1.
- 36,000 readings and 4,000 short recordings on 9 data bits, against an unpruned search of my own, with and without lost readings. That found bug 2.
- Results against known temperatures for 11 formats, 5 kinds of signal and 3 wires. That found bug 3. Signed data around zero, odd parity, Hamming and CRC checks, and checks that cover only some bits showed nothing else.
- Lasting jumps at 1 to 8 dB, which all showed in the end, and delays from 0 to 255. With lost, noisy and confidently wrong words of up to 32 bits, no reading averaged over 17 ms.
- Adding the package to a new project, and calling it from there. That works.

### Bugs

**1. After a long healthy log, the decoder flattens a real fast rise and calls it repaired, so a hot cell can pass.**

README.md says to "use a long log", and that the model "always leaves room for a jump, and for a fast rise to go on, even if the log has neither". But a longer log of the same healthy cells can make a rise far less visible. The *hour* model is learned from one run of `rig.healthy_cell(edit rng, 36_000)`, with `rng = random.new(1)`. The *pack* model is learned from 96 such runs from that generator, which is an hour of the benchmark's pack. Both have a usual step of 2.

a. *A hot cell passes, with no bit flipped.* The upper limit is 531. Five of 416 are followed by a rise of 12 a reading to 548, a fall of 12 a reading to 428, and five of 416. All 31 are the right words, with 20 dB on every bit. So results 14 to 16 are truly 536, 548 and 536.
- Right: failed, or at least not passed. The untrained and the hour models give those three as received, and fail the cell at 14.
- Got, with the pack model: **passed**, with 31 within. All three come out as 524, and the last two are *repaired*, with certainties over 0.99. It's the same with 255 candidates.

b. *Decoding leaves more readings wrong than the wire did.* Each of 300 recordings has ten readings at a level from 320 to 720, and then 40 that each rise by 16, which is one degree. The table counts those 12,000. The first wire flips 4% of bits, with 14 dB on each. The second is the benchmark's milder noisy one, `Wire { noise: 0.4, burst_noise: 0.8 }`.

| Wire | Model | Wrong before | Wrong after | Repaired, and wrong |
|-|-|-:|-:|-:|
| 4% flipped | untrained | 4,626 | 2,508 | 8 of 196 |
| 4% flipped | hour | 4,626 | 4,012 | 81 of 147 |
| 4% flipped | pack | 4,626 | **8,262** | **450 of 484** |
| noise of 0.4 | untrained | 1,235 | 192 | 2 of 770 |
| noise of 0.4 | hour | 1,235 | 374 | 8 of 656 |
| noise of 0.4 | pack | 1,235 | **1,418** | **80 of 307** |

- Right: fewer wrong after than before, and few repairs wrong, since each claims a certainty of 0.99.
- On the first wire, pack models from two other seeds gave nearly the same, and 255 candidates still left 7,404 wrong. Logs of ten cells left 2,522 wrong with two seeds, and 7,820 with a third.
- On the second wire, with the accelerating rise of tests/quality.tests (`i * i / 4`), the hour model left 203 wrong of the 1,232 that arrived wrong, and the pack model 865. That test allows a quarter, but its log has only 4,000 readings.

**2. Lost readings make the doubtful reading before them look sure, and the cell can then pass.**

A lost reading says nothing, so it shouldn't make another result surer. Unlike bug 1 of the review above, this needs just one weak reading, and it changes the mark.

a. The upper limit is 430, and the allowance is 4. Five of 419 are followed by the right word for 435, with 0 dB on bits 1, 4, 6 and 8 and 40 dB on the rest. Then come four lost readings, and five of 419.
- Right: undecided, with a concern at 5. Result 5 should be doubtful and unsure, since the unpruned search gives its best guess, 411, a chance of 0.83. With a drain before the lost readings, the decoder says just that, with a range of 402 to 442.
- Got: 411, **repaired**, with a certainty of 0.996, within, and the cell **passed**. With 48 or 255 candidates it's doubtful, but its range is 402 to 418, and the cell still passes.

b. *One lost reading settles a coin toss.* The model is learned from 100,000 readings that take Gaussian steps with a standard deviation of 8 counts. Five of 418 are followed by the right word for 436, with 0 dB on bits 3 and 6 and 40 dB on the rest, which fits 400 just as well.
- Right: doubtful, with a certainty of about 0.5 and a range of 400 to 436. That's the result if the recording ends there.
- Got, with one lost reading after it: **repaired**, with a certainty over 0.99. Of four such logs, two gave 436 and two gave 400.

**3. For a sensor whose value sits in the word's high bits, real steps are repaired away far more often than the certainties say.**

Many temperature sensors send such words, with zeros below the value, and README.md doesn't warn against them. Here the log fits the cell, and the confidences are honest. The format is `Format.even_parity(16)`.

a. The cell takes Gaussian steps with a standard deviation of 0.15, and is drawn back toward 60 by 1/200 of the distance at each step. Each reading is rounded, and then multiplied by 1, 16 or 256. The model is learned from 50,000 such readings. Another 20,000 are sent with 14 dB on every bit, and flipped at that rate, which is 3.8%.
- Right: about as many wrong results as the certainties predict. Times 1, there were 4 that were wrong and not doubtful, with 5 predicted.
- Got: times 16, **52** with 9 predicted. Times 256, **217** with 6 predicted, and 2.5 repairs in 100 were wrong. Nearly all were off by one step of the sensor. With 255 candidates it was 47 and 363.

b. The log has 30,000 readings, and repeats nine of 15,360 and one of 15,616. The upper limit is 15,360. Between two runs of five of 15,360 comes the right word for 15,616, with 20 dB on every bit.
- Right: 15,616, received, and the cell fails, since it's the very step that the log shows. That's what happens with every number divided by 256.
- Got: 15,360, doubtful, and the cell is undecided.

### For the owner to decide

I saw both of these, and README.md allows them.

1. **A cell can pass while it's mostly over its limit, or mostly unmeasured.** With an upper limit of 500 and an allowance of 2, a 400 followed by a thousand rounds of 4,095, 4,095 and 400 passes, with 2,000 above. It passes too with lost readings in place of each 4,095. Should there be a limit on the total, or on how far outside?
2. **One count decides whether a short event is seen at all.** Between two runs of five of 400, with a limit of 500, the right words for 656 and 658 at 20 dB are kept, and the cell is undecided. With 656 and 659 they come out as 400 and 403, both within, and the cell passes. A real hot event is unlikely to be as steady as a healthy cell. Should two sound readings that are far from the level, and near each other, bear each other out?
