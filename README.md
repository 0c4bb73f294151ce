# cellmend

cellmend is a Stet package for engineers who test battery packs. It mends cell temperatures that came over a noisy wire, and keeps real jumps visible. To do that, it combines a few parity bits, the receiver's confidence in each bit, and what it has learned about how readings change. Given a cell's temperature limits, it also says whether the cell stayed within them.

It's [proved](#whats-proved) that each reading gets one result, that a confidently received reading which passes parity is never changed, and that every changed value is marked. That the repairs are right is [only tested](#whats-only-tested), on simulated wires. Before you rely on a cell's pass, read [what a pass can miss](#what-a-pass-can-miss). [MEASUREMENTS.md](MEASUREMENTS.md) has the speed and the error rates.

In this output of the demo, one parity bit guards twelve data bits. A false jump of 16 degrees is repaired, and a real one is kept:

    sample     true  arrived  decoded  mark
      2996    27.56    11.56    27.56  repaired
      2997    27.63    27.63    27.63  received
      2998    27.56    27.56    27.56  received
      2999    27.56    27.56    27.56  received
      3000    43.63    43.63    43.63  received
      3001    43.69    43.69    43.69  received

To see the rest, run `stet build demo/main.stet -o tmp/demo && tmp/demo`.

## Decoding a cell's readings

Add the package to your project with `stet add DIR lab/cellmend`, where DIR is this folder.

```stet
import lab/cellmend { Decoded, Decoder, Format, Model, Reading }

fn main() {
  format = Format.even_parity(12)
  model = Model.learn([[400, 400, 401, 401, 400, 401, 402, 402]])  // Use a long log here.
  var decoder = Decoder.new(format, model)  // Make one for each cell.

  for at, value in [400, 401, 401, 401, 900, 901] {
    var word = format.encode(value) else panic("the value fits in twelve bits")
    var confidence = [u8(40); 13]
    if at == 2 {  // Noise flips bit 10, and the receiver is unsure of it.
      word ^= 1 << 10
      confidence[10] = 3
    }

    if decoder.push(Reading.new(word, confidence)) is some(decoded) { show(decoded) }
  }

  while decoder.drain() is some(decoded) { show(decoded) }
}

fn show(decoded: Decoded) { Console.print("{decoded.value} {decoded.mark}") }
```

This prints the six true values:

```text
400 received
401 received
401 repaired
401 received
900 received
901 received
```

1. **Describe the wire** with `Format.even_parity`, `Format.crc`, or `Format.new` for any parity checks. A word has up to 32 bits, with signed or unsigned data above 1 to 8 check bits. Values are in the sensor's own counts.
2. **Learn how readings change** with `Model.learn`, from runs of good readings at the same resolution and sample rate. If you have no log yet, use `Model.untrained(usual_step)`. Cells can share a model. Decoding never changes it, so a fault can't teach it to expect faults.
3. **Make a reading of each word** with `Reading.new`. Use `Reading.from_llrs` for a soft demodulator, `Reading.uniform` for one confidence per word, and `Reading.lost` for a word that never came. A confidence is the odds that a bit is right, in decibels: 0 is a coin toss, and 30 is a thousand to one. Item i goes with bit i, counted from the least significant.
4. **Push each reading** to its cell's own decoder. Cells never inform each other, since one cell heating alone is what a test must not miss. When the wire stops or pauses, call `drain` until it returns none. You can then go on pushing, and the decoder still remembers the earlier readings. For a whole recording, call `cellmend.decode(format, model, readings)` instead.

Each result has a `value`, the `certainty` that the value is right, the `original` reading, and a `mark`:

| Mark | Meaning |
|-|-|
| `received` | The word passed parity, and the value is what its bits spell. |
| `repaired` | The word was damaged, and the decoder is sure enough of the value. If only check bits were hit, the value is unchanged. |
| `doubtful` | The value is a best guess, or was kept only because a neighbor bears it out (see [Short jumps](#short-jumps)). |

A reading is *lost* if every bit of its word has zero confidence, however it was made and whatever its bits spell. Nothing was measured, so its result is always doubtful, and it's no evidence for any other reading. It still gets the best guess and that guess's certainty, which can be close to 1 for a quiet sensor. So go by the mark, and not by the certainty alone.

A decoder or a recording can also be given `Options`:

| Option | Default | Meaning |
|-|-|-|
| `delay` | 4 | Each result waits for this many later readings, from 0 to 255. They tell a real jump from noise, so 0 hides more jumps. |
| `candidates` | 12 | At most this many values are considered one by one for a reading, from 4 to 255. A [weak reading](#weak-readings) has at most 32. |
| `thresholds.confident` | 30 | A reading is *confidently received* if every bit has this confidence. |
| `thresholds.certain` | 0.99 | A result with less certainty than this is doubtful. It's also the chance that a doubtful result's range has to have. |
| `limits` | none | These are the cell's lower and upper limits, in counts. |
| `allowance` | 0 | This many results in a row may be outside the limits, or unsure, in a cell that passes. |

## Checking a cell's limits

```stet
import lab/cellmend { Format, Limits, Model, Options, Reading }

fn main() {
  format = Format.even_parity(12)
  readings = [400, 600, 400, 600, 601, 400].map(value => {
    Reading.uniform(format.encode(value) else panic("the value fits in twelve bits"), 13, 40)
  })

  // One reading over the limit is tolerated, but not two in a row.
  options = Options { limits: Limits.new(upper: 500), allowance: 1 }
  (results, report) = cellmend.decode_and_report(format, Model.untrained(1), readings, options)
  Console.print("{report.outcome}, with {report.above} above")
  if report.first_breach is some(at) {
    range = results[at].range
    Console.print("reading {at} was {range.lowest} to {range.highest}: {results[at].standing}")
  }
}
```

This prints:

```text
failed, with 3 above
reading 3 was 600 to 600: above
```

`Limits.new` takes `lower`, `upper`, both or neither, and fails if the lower is above the upper. A value equal to a limit is inside. A live decoder takes the same options, and you can call `decoder.report()` at any time.

Every result has a `range` for its true value, from `lowest` to `highest` with both included. Limits never affect it.

- A result that isn't doubtful has its value alone, and a lost reading has the format's whole range.
- Any other has the narrowest range that holds its value, holds the best guess, and has a chance of `thresholds.certain` by the decoder's estimate. Values that weren't considered one by one are counted in blocks, and a block adds to that chance only if all of it is inside. The range is wider while the decoder is unsure of the cell's level.
- Every value has some chance. So if `thresholds.certain` is 1, each result is doubtful and has the whole range, unless it was confidently received and passed parity.

The range decides the result's `standing`:

| Standing | Meaning |
|-|-|
| `within` | The whole range is inside the limits. |
| `above`, `below` | The whole range is past that limit. |
| `unsure` | None of those holds. A lost reading is always unsure, even with no limits. |

A *breach* is more results in a row than the allowance, each above or below, in any mix. A *concern* is more results in a row than the allowance, none of them within. A drain interrupts neither. With no allowance, one unsure result is a concern, so a long test on a noisy wire needs some.

A report counts the results that are `within`, `above`, `below` and `unsure`. Its `first_breach` and `first_concern` say where those begin, if there are any, counting the accepted readings from 0. It also has the cell's `outcome`:

| Outcome | Meaning |
|-|-|
| `failed` | There's a breach. A failed cell stays failed. |
| `passed` | There's at least one result, no concern, and no reading waiting. So drain a live decoder first. |
| `undecided` | The cell has neither failed nor passed. |

### Phases

Each phase of a test can have its own limits and allowance. Here a count is a tenth of a degree:

```stet
import lab/cellmend { Decoder, Format, Limits, Model, Reading }

fn main() {
  var decoder = Decoder.new(Format.even_parity(12), Model.untrained(1))

  decoder.start_phase(Limits.new(upper: 450))
  run_phase(edit decoder, "charging", [430, 440, 450])

  decoder.start_phase(Limits.new(upper: 600), allowance: 1)
  run_phase(edit decoder, "discharging", [520, 590, 601, 580])

  Console.print("the cell: {decoder.report().outcome}")
}

fn run_phase(edit decoder: Decoder, name: Str, values: [Int]) {
  for value in values {
    word = decoder.format.encode(value) else panic("the value fits in twelve bits")
    _ = decoder.push(Reading.uniform(word, 13, 40))
  }

  // The next phase can't start while a reading is waiting.
  while decoder.drain() is not none {}
  report = decoder.report()
  Console.print("{name}: {decoder.phase_outcome()}, {report.within} within, {report.above} above")
}
```

This prints:

```text
charging: passed, 3 within, 0 above
discharging: passed, 3 within, 1 above
the cell: passed
```

- `start_phase` replaces the limits and the allowance entirely. A limit that you leave out is absent, and an allowance that you leave out is 0.
- The phase begins with the next reading that you push. While any reading is waiting, the call fails with `ReadingsWaiting` and changes nothing.
- The report's counts start from 0, and it looks anew for a first breach and a first concern. Positions still count from the decoder's first accepted reading.
- **The report's `outcome` is the cell's, and a new phase doesn't clear it of a breach or a concern.** After a breach in any phase it stays `failed`, and after a concern it's never `passed`, even though `first_breach` and `first_concern` are none again. `decoder.phase_outcome()` judges the phase under way alone. Neither is `passed` until that phase has a result.
- Results from different phases are never in a row, so an excursion that spans a change of phase gets each phase's allowance. With an allowance of 2 in both, four results running can be over the limit in a cell that passes.
- Decoding carries on as after any drain, with all that the decoder remembers of the cell.
- There can be any number of phases. One with no readings doesn't keep a later one from passing. Until you start a phase, the decoder's options apply. A whole recording is one phase.

## What a pass can miss

- **A short event can be repaired away.** A real lone spike that wasn't confidently received can be repaired, and its range is then the repaired value alone. So can a longer event whose readings don't bear each other out (see [Short jumps](#short-jumps)).
- **In heavy noise, a jump or a steady rise is followed late** if the log doesn't show its like. With a model from an hour of one healthy cell, a rise of 4 a reading from 416 to 572 was sent through [the benchmark's](MEASUREMENTS.md#speed-and-accuracy) kind of noise at 2.0. Of 300 such cells, 31 failed a limit of 531, 267 were undecided, and 2 passed.
- **The drain before a new phase can repair away a real jump's first reading,** since no later reading has arrived to bear it out.
- **A word with next to no confidence isn't lost,** so it can stand within on the word of its neighbors. One bit of 1 dB is enough.
- **A result can be wrong and not doubtful.** It then has the wrong value as its range. That's likeliest at [a jump's first result](MEASUREMENTS.md#a-jumps-first-result).
- **A doubtful result's range can miss too.** At the default certainty it may do so 1 time in 100. It does so more often if the log or the confidences don't fit the cell and its wire, and in [some runs of poor readings](MEASUREMENTS.md#runs-of-weak-readings).
- **The allowance covers any run that's no longer than itself,** however far outside, however often it comes back, and even if its readings were lost. So a recording or a phase that's no longer than its allowance passes whatever it holds. The report's counts show these, until the next phase starts.
- **Nothing is known of the time between readings,** or of a dropout that wasn't pushed as `Reading.lost`.

## What's proved

These hold for every format, model and option. Each rule about results is proved of a live decoder's `push` and `drain`, and of a recording's `decode` and `decode_and_report`. The *best guess* is the value that the search finds likeliest.

**A pass or a failure is proved to follow from the results' ranges, and not from the cell's true temperature.** That the best guess is good, that its certainty is about right, and that a doubtful result's range is wide enough are only tested.

### Readings and results

- Each reading gets exactly one result, in order, with its original bits and confidences. No more than `delay` readings are ever left waiting, and `drain` gives out those.
- A reading is refused only if its word size isn't the format's, and that changes nothing.
- Nothing in the package panics. Decoding and `start_phase` never loop forever. `push`, `drain`, `start_phase`, `report` and `phase_outcome` never allocate memory.

### Values and marks

- A confidently received reading that passes parity keeps its value, and is marked received, with a certainty of 1.
- A reading that its neighbor [bears out](#short-jumps) is never moved by more than twice the usual step. A value kept only by this rule is marked doubtful, and keeping it changes no other result's value, mark or certainty.
- Every other reading, even a lost one, gets the best guess and that guess's certainty.
- A result is marked repaired or doubtful if its value was altered, its word fails parity, or a bit has zero confidence. No other result is marked repaired.
- A result is doubtful if its reading is lost, or its certainty is less than `thresholds.certain`. Otherwise, one that gets the best guess isn't doubtful, unless it fails the check in the next section.

### Ranges and standings

- A result's range fits the format and holds its value. It's the value alone if the result isn't doubtful, and the whole format if the reading is lost. A doubtful result's range holds the best guess too.
- If `thresholds.certain` is 1, the range is the whole format, unless the reading was confidently received and passes parity.
- A lost reading is unsure. Any other result is within, above or below exactly when every value in its range is.

### Reports and phases

- A report and `phase_outcome` are as defined under Checking a cell's limits, through any number of phases. Counts and positions are exact for the first 2^63 - 1 results, and the outcome always is.
- A report never says that a cell passed with a concern in any phase, or with a reading still waiting. Once it says failed, no push, drain or new phase changes that.
- A phase is refused exactly when a reading is waiting, and that changes nothing. Otherwise it gets the limits and the allowance that were asked for. So each standing goes by the limits of the phase in which its reading was pushed.
- In a live decoder, limits, the allowance and `start_phase` change no value, mark, certainty or range, nor when a result comes out. The drain before a new phase can change them, since its results have fewer later readings to go by.

### What you build

- A Reading holds the bits that it was made from. `Reading.new` and `Reading.uniform` keep the confidences too.
- A Format has the data bits and sign that it was given, and a word that it encodes spells the value that was given. One from `Format.new` or `Format.even_parity` has the checks that were asked for.
- `Model.untrained` keeps the usual step that it's given, with 1 in place of 0.
- `Limits.new` keeps the limits that it's given, and fails only if the lower is above the upper.

The proofs suppose that memory doesn't run out. They start where your call does, so a number outside its type's range, such as 3 for `candidates`, can still panic in your own code.

## What's checked on every call

A result's certainty is from 0 to 1. That's proved, but only because each figure from the search is checked: a NaN or one out of range would give a doubtful result with a certainty of exactly 0. Any other is proved to be passed on untouched.

## What's only tested

The tests use simulated sensors and wires, and not a real pack. Certainties are only as good as the confidences and the log that you give.

- **The best guesses are good.** They're compared with a search that leaves no value out, on 5 to 8 data bits, with untrained and learned models. On wider words, of up to 31 data bits, the decoder finds the cell's level through heavy noise, and a longer delay leaves no more results wrong. The weak places are the first readings of a recording or a jump.
- **Certainties are about right.** They're within 0.01 of that full search's on average, and none has failed the check above. They can be too high beside a jump, where later readings may favor a value that was already left out, and more so if the receiver can't tell which bits were hit.
- **A doubtful result's range has about the chance that was asked for, and is about as narrow as it can be.** Ranges are compared with the full search's, and with the true values through long runs of weak readings.
- **A lasting jump and a fast rise stay visible on a noisy wire,** even where no reading is [sound](#short-jumps), and however long the healthy log is. That's likely, and not guaranteed.
- **A value kept by the rule for short jumps has its own chance as its certainty,** which is at most one half. At least 98% of those tried are within a factor of two of the full search's, and a few are far too high.
- **Lost readings make no earlier result surer.** A result that only lost readings have followed is just what a drain would have given.
- **A sensor with coarse steps decodes about as well as one with steps of 1,** for strides of 2 to 512.
- **A recording's ranges, and so its report, are exactly a live decoder's.**

These jobs are only tested too: learning, deciding which formats are accepted, working out a word's check bits and a CRC's checks, and turning log-likelihood ratios into confidences.

## Special cases

### Short jumps

The bits can't always settle whether a jump is real, so one rule holds for every format, model and option:

- A reading is *sound* if it passes parity, and either has at least 15 dB on every bit or is confidently received.
- A sound reading is *borne out* if the reading just before or just after it is sound too, and their bits spell values at most twice the model's `usual_step` apart. The one after counts only if it has arrived when the result comes out. The one before counts even after a drain.
- Where the decoder would move a borne-out reading by more than twice the usual step, the result is instead the value that its bits spell, marked doubtful. Its certainty is for that value, and so is at most one half. It can be close to 0 for a real event, so don't discard such a result for its certainty.

So with a usual step of 1 and 20 dB a bit, two readings of 656 in a run of 400 come out as 656, doubtful. The rule has limits:

- A weaker event of any length can still be changed, and so can a lone spike that isn't confidently received, or an event whose readings are more than twice the usual step apart. Lowering `thresholds.confident` keeps more of them.
- With a delay of 0, or a drain right after it, an event's first reading can still be changed.
- The same damage twice running can show as a doubtful false jump.

### Weak readings

A reading is *weak* if its bits fall short of 10 dB by more than 20 dB in all, as when three of them are unknown. In a run of those, the cell may be at far more values than there are candidates. So the decoder follows the other values too, in *spans* of neighbors, and ranges widen as the run goes on. Lost readings are followed the same way.

If most of the chance gets spread widely, as when a recording starts in heavy noise, the search may settle on a wrong level. So until a bit-by-bit vote among the readings bears its level out, a range holds every value that the vote allows.

### Sensors with coarse steps

If a sensor only moves by multiples of some number, as when it keeps its value in the word's high bits, `Model.learn` finds that *stride* in the log. The sensor then decodes about as well as one with steps of 1, and the model's `usual_step` is a whole number of strides. A step that's off the stride is taken to be rare, and a confidently received one is still kept.

The log needs at least 8 moves, of which 98% are multiples of the stride. `Model.untrained` knows no stride. A log whose only moves are a few equal spikes looks like a coarse sensor's, and its model will repair a real cell's small steps away.

## Working on the package

[AGENTS.md](AGENTS.md) says how the decoder works, and what each folder is for. [NOTES.md](NOTES.md) has the rules that must always hold.
