# Measurements

This page says how fast the decoder is, and how often it's wrong. [README.md](README.md) explains the terms, and says what's proved.

Everything here was measured on the simulated sensors and wires of demo/rig.stet, and not on a real pack. The programs in bench/ print the tables. slow/rates.sh checks them against this page, except for the first, whose times depend on the machine.

## Speed and accuracy

bench/main.stet decodes an hour of a simulated 96-cell pack at ten samples a second, which is 3.5 million readings of 12 data bits, on one core. Noise is relative to the signal, and doubles in bursts.

| Check bits | Noise | Time per reading | Wrong before | Wrong after | Doubtful | Wrong, and not doubtful |
|-:|-:|-:|-:|-:|-:|-:|
| 1 | 0.1 | 0.17 µs | 0% | 0% | 0% | 0% |
| 1 | 0.4 | 1.8 µs | 11% | 0.32% | 2.4% | 0.011% |
| 3 | 0.4 | 1.4 µs | 11% | 0.11% | 0.9% | 0.004% |
| 8 | 0.4 | 1.2 µs | 11% | 0.05% | 0.4% | 0.003% |
| 1 | 0.6 | 10 µs | 47% | 2.1% | 15% | 0.061% |
| 3 | 0.6 | 7.4 µs | 47% | 0.75% | 5.4% | 0.022% |

The rest of these figures were measured once, by hand. A sensor with coarse steps takes two or three times as long on a noisy wire. In heavy noise, the work grows with the delay times the square of the candidates. With both at 255 and nothing but noise on the wire, a reading takes about 0.1 s, and the program 9 MB.

## Ranges and limits

bench/limits.stet measured these. Each row is 3.5 million readings of the benchmark's healthy cells (see Speed and accuracy), with its learned model, one check bit and the default options. The cells keep between 20 and 45 degrees. With *jumps*, they also go 10 degrees up or back down at every twentieth reading. A range *misses* if the true value is outside it. Rates are per 1,000 results, except where they're per 1,000 doubtful ones.

| Noise | Readings | Doubtful | Range misses | Misses, per 1,000 doubtful | Unsure, with an upper limit of 60° | Unsure, with one of 40° | Truly over 40°, but within |
|-:|-|-:|-:|-:|-:|-:|-:|
| 0.4 | healthy | 24 | 0.15 | 2.0 | 0.00 | 0.07 | 0 of 216,835 |
| 0.6 | healthy | 148 | 0.90 | 1.9 | 0.00 | 0.51 | 2 of 216,835 |
| 0.4 | 1% lost | 34 | 0.15 | 1.4 | 10 | 10 | 0 of 216,835 |
| 0.4 | jumps | 27 | 0.16 | 2.1 | 0.48 | 2.1 | 11 of 1,220,506 |
| 0.6 | jumps | 171 | 1.1 | 3.0 | 4.2 | 14 | 242 of 1,220,506 |

## Fast rises

tests/fast_rises.tests sends 12,000 readings that each rise by 16, on a wire that flips 4% of bits. About 4,600 arrive wrong, and at most about 3,000 come out so, whether the log is of one healthy cell or 96. The test allows 3,500.

## Runs of weak readings

bench/weak_runs.stet measured these rates. Each row is 100,000 readings of a cell that takes Gaussian steps, with a model learned from as many, 12 data bits, one check bit and the default options. The noise is the benchmark's kind, and is 0.3 between the runs. The unknown bits include the check bit.

| Weakness | Weak readings, in a row | Standard deviation of a step, in counts | Misses, per 1,000 doubtful | Values in the median doubtful range |
|-|-|-:|-:|-:|
| noise of 2 | 20 in 30 | 0.15 | 2.1 | 2 |
| noise of 2 | 20 in 30 | 1 | 4.0 | 7 |
| noise of 2 | 20 in 30 | 8 | 5.9 | 63 |
| noise of 1 | 1000 in 1005 | 0.15 | 0.7 | 2 |
| noise of 1 | 1000 in 1005 | 1 | 3.4 | 3 |
| noise of 1 | 1000 in 1005 | 8 | 6.3 | 22 |
| low 6 bits unknown | 100 in 105 | 0.15 | 0.0 | 10 |
| low 6 bits unknown | 100 in 105 | 1 | 2.9 | 25 |
| low 6 bits unknown | 100 in 105 | 8 | 8.3 | 27 |
| low 9 bits unknown | 1000 in 1005 | 0.15 | 0.0 | 160 |
| low 9 bits unknown | 1000 in 1005 | 1 | 0.0 | 251 |
| low 9 bits unknown | 1000 in 1005 | 8 | 8.3 | 240 |

These limits remain. Their figures were measured once, by hand, and no script checks them.

- A jump that the log doesn't lead the decoder to expect can go unseen for many readings if its high bits are weak too. When a jump of any height came just as noise of 2 began, 7 ranges in 100 missed over the next 60 readings, on 12 data bits. With noise of 3 it was 13 in 100.
- A steady rise that the log doesn't show is followed late in the same way. README.md has an example, under What a pass can miss.
- Readings that are poor but not weak get no spans of their own. With 10 dB on every bit and steps of about 100 counts, 14 doubtful ranges in 1,000 missed. With 9 dB, steps of about 8 and only 4 candidates, 21 did.
- A span takes its values to be equally likely, so a long run's ranges can be wider than they need be, and its certainties are rough.
- A reading in such a run takes up to about 150 times as long as one on the benchmark's noisiest wire.

## A jump's first result

A result *misleads* if it's wrong, even by one count, and not doubtful. The first results of a jump or a recording get the search's certainty like any others, and there it can be too high. With 24 data bits and 4% of bits flipped, a jump of any height begins with a misleading result 14 to 19 times in 1,000 at the default delay. With no delay it's 1 or 2 times, but only because most such jumps are huge: for those of up to 255 counts it's 30 to 72, and for the worst height tried, 3 in 10.

bench/jumps.stet measured these rates.

- The wire had unsigned data and one even parity bit. Each bit had a 4% chance of being flipped, and a confidence of 14 dB either way. Options that aren't shown were the defaults.
- Each recording had ten readings at one level, and then ten at another. The sensor's noise had a standard deviation of half a count.
- The *untrained* model had a usual step of 1. The *learned* one came from 4,000 readings of that sensor at a steady level.
- *Any* height was drawn evenly from 1 count to the whole range. A *large rise* went up from the lower half of the range, by 32 counts to a third of the range. All other jumps went up or down, anywhere in the range.
- Each figure is from 30,000 recordings, except that *worst power of two* is the highest rate among those heights, with 3,000 jumps of each. Such a jump can look just like flipped bits.

This table counts the misleading first results in 1,000:

| Data bits | Height, in counts | Delay 4, untrained | Delay 4, learned | No delay, untrained | No delay, learned |
|-:|-|-:|-:|-:|-:|
| 12 | any | 1.3 | 1.2 | 17 | 31 |
| 12 | large rise | 1.8 | 1.3 | 21 | 41 |
| 12 | 1 to 255 | 1.8 | 1.8 | 29 | 72 |
| 12 | worst power of two | 5.0 | 10 | 184 | 287 |
| 12 | (start of a recording) | 2.0 | 1.4 | 0.0 | 0.0 |
| 16 | any | 5.3 | 6.5 | 8.9 | 14 |
| 16 | large rise | 5.2 | 6.4 | 10 | 18 |
| 16 | 1 to 255 | 2.6 | 3.5 | 30 | 72 |
| 16 | worst power of two | 9.0 | 15 | 214 | 311 |
| 16 | (start of a recording) | 3.8 | 2.3 | 0.0 | 0.0 |
| 24 | any | 14 | 19 | 1.4 | 2.4 |
| 24 | large rise | 13 | 19 | 1.9 | 2.9 |
| 24 | 1 to 255 | 1.1 | 1.2 | 30 | 72 |
| 24 | worst power of two | 31 | 35 | 221 | 311 |
| 24 | (start of a recording) | 5.4 | 4.1 | 0.0 | 0.0 |
| 31 | any | 15 | 19 | 0.4 | 0.4 |
| 31 | large rise | 14 | 18 | 0.3 | 0.6 |
| 31 | 1 to 255 | 1.3 | 1.5 | 27 | 70 |
| 31 | worst power of two | 88 | 106 | 222 | 320 |
| 31 | (start of a recording) | 7.0 | 4.5 | 0.0 | 0.0 |

More candidates help in only one of the cases tried: jumps of any height, at the default delay. There, 255 candidates cut the rate by about two thirds, and take far longer (see Speed and accuracy). They didn't help with no delay, with small jumps, or with a height that's a large power of two. These are on 24 data bits, with the same 3,000 jumps for each number of candidates, so a figure near 1 is only a few jumps:

| Height, in counts | Candidates | Delay 4, untrained | Delay 4, learned | No delay, untrained | No delay, learned |
|-|-:|-:|-:|-:|-:|
| any | 12 | 17 | 20 | 0.7 | 2.0 |
| any | 48 | 12 | 13 | 0.7 | 2.0 |
| any | 255 | 5.3 | 7.0 | 0.7 | 2.0 |
| 1 to 255 | 12 | 0.3 | 0.7 | 27 | 63 |
| 1 to 255 | 48 | 1.0 | 0.3 | 27 | 62 |
| 1 to 255 | 255 | 1.3 | 2.3 | 27 | 62 |
| exactly 2,097,152 | 12 | 23 | 30 | 208 | 297 |
| exactly 2,097,152 | 48 | 24 | 30 | 209 | 297 |
| exactly 2,097,152 | 255 | 23 | 30 | 209 | 296 |
