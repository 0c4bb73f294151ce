// Mends battery temperature readings that came over a noisy wire, and keeps real jumps visible.
//
// Describe the wire with a Format, learn a Model from a reference log, and make a Decoder for each
// cell. Push that cell's Readings in order, and take each Decoded result as it comes out. The
// Decoder's Report says whether the cell has stayed within its Limits, which can differ from one
// phase of a test to the next.

pub module

// A panic would stop a battery test. This covers every module in src/, and all that they call.
must not panic

import ./src/decoded as outputs { allows_for_guess }
import ./src/format as formats
import ./src/limits as cell_limits
import ./src/model as models
import ./src/queue { Queue }
import ./src/range as ranges
import ./src/reading as readings
import ./src/replay
import ./src/report as reports { Tally }
import ./src/search
import ./src/spread { Spread }
import ./src/trellis { Trellis }
import ./src/verdict { Neighbors, follows_guess, has_fair_verdict, hides_event, is_trusted, judge }

pub type Check = formats.Check
pub type CheckBits = formats.CheckBits
pub type DataBits = formats.DataBits
pub type Format = formats.Format
pub type FormatError = formats.FormatError

pub type Reading = readings.Reading
pub type ReadingError = readings.ReadingError
pub type WordBits = readings.WordBits

pub type Model = models.Model
pub type NothingToLearn = models.NothingToLearn

pub type CandidateLimit = search.CandidateLimit
pub type Chance = verdict.Chance
pub type ConfidentLevel = verdict.ConfidentLevel
pub type Decoded = outputs.Decoded
pub type Mark = verdict.Mark
pub type Range = ranges.Range
pub type Thresholds = verdict.Thresholds

pub type CrossedLimits = cell_limits.CrossedLimits
pub type Limits = cell_limits.Limits
pub type Outcome = reports.Outcome
pub type Phase = reports.Phase
pub type Report = reports.Report
pub type Standing = cell_limits.Standing

pub data Options {
  // How many later readings each result waits for. They're what tells a real jump from noise.
  delay: u8 = 4,
  // The most values that are considered one by one for a reading. A weak reading has at most 32,
  // and its other values are followed in spans.
  candidates: CandidateLimit = 12,
  thresholds: Thresholds = Thresholds {},
  // They decide each result's standing, and nothing else about it.
  limits: Limits = cell_limits.no_limits,
  // How many results in a row may be outside the limits, or unsure, in a cell that passes.
  allowance: Size = 0,
}

// A reading was made for some other format.
pub data WrongWordSize { expected: Int, found: Int }

pub WrongWordSize is Shown {
  fn text(self) -> Text {
    "the format's words have {@expected} bits, but the reading has {@found}"
  }
}

// A phase can't start until these readings have been drained.
pub data ReadingsWaiting { count: Int }

pub ReadingsWaiting is Shown {
  fn text(self) -> Text {
    "a phase can't start until the decoder is drained, and it has {@count} waiting"
  }
}

// Decodes one cell's readings.
pub type Decoder {
  pub readonly format: Format,
  // Its limits and allowance are those of the phase under way.
  pub readonly options: Options,
  queue: Queue,
  trellis: Trellis,
  spread: Spread,
  tally: Tally,
}
  // No reading waits longer than the delay.
  claim @queue.size <= @options.delay < @queue.capacity()
  claim @trellis.format() == @format and @trellis.delay == @options.delay
  claim @spread.format() == @format and @spread.max_candidates() == @trellis.max_candidates()
  claim @tally.allowance == @options.allowance

// The readings that have gone in and have no result yet, oldest first.
pub spec fn Decoder.waiting(self) -> [Reading] { @queue.items() }

// The reading whose result came out last.
pub spec fn Decoder.last_out(self) -> Reading? { @queue.last_popped }

// The standings of all the results that have come out in this phase, oldest first.
pub spec fn Decoder.standings(self) -> [Standing] { @tally.standings() }

// The phases before this one, oldest first.
pub spec fn Decoder.past_phases(self) -> [Phase] { @tally.past_phases() }

pub spec fn Decoder.model(self) -> Frozen<Model> { @trellis.model }

// Takes all the memory that the decoder will ever need. The model is shared, and not copied.
pub fn Decoder.new(format: Format, model: Frozen<Model>, options: Options = Options {}) -> Decoder {
  claim result.waiting() == [] and result.last_out() is none and result.standings() == []
  claim result.past_phases() == []
  claim identical((result.format, result.model(), result.options), (format, model, options))
  claim identical(result.trellis_now(), new_trellis(format, model, options))

  trellis = Trellis.new(format, model, options.delay, options.candidates)
  spread = Spread.new(format, options.candidates)
  queue = Queue.new(Int(options.delay) + 1)
  Decoder { format, options, queue, trellis, spread, tally: Tally.new(options.allowance) }
}

// Takes the next reading, and returns the result for the one that came `delay` readings before it,
// if there's such a reading waiting.
pub fn Decoder.push(edit self, reading: Reading) -> Decoded? fails WrongWordSize {
  claim never allocates
  claim never panics
  claim terminates
  claim fails == (reading.size != @format.word_bits())
  claim if fails { identical(self, old self) }
  claim identical((@format, @model(), @options), old (@format, @model(), @options))
  claim if succeeds {
    (result is none) == ((old self).waiting().size < @options.delay)
  }

  claim if succeeds {
    (old self).waiting() + [reading] == original_of(result) + @waiting()
  }

  claim if succeeds and result is some(decoded) { keeps_promises(@format, @options, decoded) }
  claim if succeeds { @standings() == (old self).standings() + standing_of(result) }
  claim @past_phases() == (old self).past_phases()
  claim if (old self).report().outcome is :failed { @report().outcome is :failed }
  claim if succeeds { @last_out() == (result?.original else (old self).last_out()) }
  claim if succeeds and result is some(decoded) { @keeps_events((old self).last_out(), decoded) }

  // The result is the search's best guess, or else it's kept against that guess and is doubtful.
  claim if succeeds {
    heard = replay.after_reading((old self).trellis_now(), @options.thresholds, reading)
    @follows(heard, (old self).last_out(), result)
  }

  if reading.size != @format.word_bits() {
    fail WrongWordSize { expected: @format.word_bits(), found: reading.size }
  }

  if is_trusted(@format, @options.thresholds, reading) {
    @trellis.add_known(@format.value_of(reading.bits))
  } else {
    @trellis.add_noisy(reading)
  }

  @queue.push(reading)
  if @queue.size <= @options.delay { return none }
  release(@format, @options, edit @queue, edit @trellis, edit @spread, edit @tally)
}

// Returns the oldest waiting reading's result now, from the readings so far. Call it until it
// returns none when the wire stops or pauses. Pushing may then go on.
pub fn Decoder.drain(edit self) -> Decoded? {
  claim never allocates
  claim never panics
  claim terminates
  claim identical((@format, @model(), @options), old (@format, @model(), @options))
  claim (result is none) == ((old self).waiting().size == 0)
  claim (old self).waiting() == original_of(result) + @waiting()
  claim if result is some(decoded) { keeps_promises(@format, @options, decoded) }
  claim @standings() == (old self).standings() + standing_of(result)
  claim @past_phases() == (old self).past_phases()
  claim if (old self).report().outcome is :failed { @report().outcome is :failed }
  claim @last_out() == (result?.original else (old self).last_out())
  claim if result is some(decoded) { @keeps_events((old self).last_out(), decoded) }
  claim @follows((old self).trellis_now(), (old self).last_out(), result)

  release(@format, @options, edit @queue, edit @trellis, edit @spread, edit @tally)
}

// Starts a new phase with the next reading, and replaces both the limits and the allowance. Drain
// the decoder and read its report first.
pub fn Decoder.start_phase(edit self, limits: Limits = cell_limits.no_limits, allowance: Size = 0)
    fails ReadingsWaiting {
  claim never allocates
  claim never panics
  claim terminates

  // So no reading is ever judged by the limits of a later phase than its own.
  claim fails == ((old self).waiting().size > 0)
  claim if fails { identical(self, old self) }
  claim if succeeds {
    identical(@options, Options { ..old @options, limits, allowance })
  }

  claim if succeeds {
    ended = Phase { standings: (old self).standings(), allowance: old @options.allowance }
    @past_phases() == (old self).past_phases() + [ended] and @standings() == []
  }

  claim if (old self).report().outcome is :failed { @report().outcome is :failed }

  // Nothing that the decoder remembers of the cell is touched.
  claim @decodes_like(old self)

  if @queue.size > 0 { fail ReadingsWaiting { count: @queue.size } }
  @options = Options { ..@options, limits, allowance }
  @tally = @tally.next_phase(allowance)
}

// How this phase has gone so far, and whether the cell has stayed within its limits in every phase.
pub fn Decoder.report(self) -> Report {
  claim never allocates
  claim result.describes(
    @past_phases(),
    @standings(),
    @options.allowance,
    has_waiting: @waiting().size > 0,
  )

  // A pass leaves no reading unseen, and no stretch in which the cell may have been outside.
  claim if result.outcome is :passed {
    @waiting() == []
      and keeps_within(@standings(), @options.allowance)
      and every phase in @past_phases() { keeps_within(phase.standings, phase.allowance) }
  }

  @tally.report(has_waiting: @queue.size > 0)
}

// The outcome of this phase alone. It can be passed for a cell that failed in an earlier phase.
pub fn Decoder.phase_outcome(self) -> Outcome {
  claim never allocates
  claim result.describes([], @standings(), @options.allowance, has_waiting: @waiting().size > 0)

  @tally.phase_outcome(has_waiting: @queue.size > 0)
}

// Decodes a whole recording of one cell, with the results that a Decoder would have given live.
pub fn decode(
  format: Format,
  model: Frozen<Model>,
  recording: [Reading],
  options: Options = Options {},
) -> List<Decoded> fails WrongWordSize {
  claim never panics
  claim terminates
  claim fails == any reading in recording { reading.size != format.word_bits() }
  claim if succeeds { result.map(decoded => decoded.original) == recording }
  claim if succeeds {
    every decoded in result { keeps_promises(format, options, decoded) }
  }

  // A reading that its neighbor bears out is never moved far.
  claim if succeeds { keeps_events_in(format, model, recording, options, result) }

  // Each result is the search's best guess, or else it's kept against that guess and is doubtful.
  claim if succeeds {
    follows_guesses_in(new_trellis(format, model, options), recording, options, result)
  }

  var decoder = Decoder.new(format, model, options), results = List<Decoded>()
  spec start = decoder.trellis_now()
  results.reserve(recording.size)

  // The prover can find some of these invariants itself, but only by a long search.
  for at, reading in recording {
    invariant results.map(decoded => decoded.original) + decoder.waiting() == recording[..at]
    invariant every i in 0..at { recording[i].size == format.word_bits() }
    invariant decoder.last_out() == recording.get(results.size - 1)
    invariant keeps_events_in(format, model, recording, options, results)
    invariant results.size == max(at - options.delay, 0)
    invariant identical(
      decoder.trellis_now(),
      replay.trellis_at(start, options.thresholds, recording, at, results.size),
    )
    invariant follows_guesses_in(start, recording, options, results)
    invariant every decoded in results { keeps_promises(format, options, decoded) }

    spec before = decoder.trellis_now()
    outcome = decoder.push(reading)
    spec heard = replay.trellis_at(start, options.thresholds, recording, at + 1, results.size)
    prove identical(heard, replay.after_reading(before, options.thresholds, reading))
    if outcome is some(decoded) {
      proof follows_one_more(start, recording, options, results, heard, decoder, decoded)
      results.push(decoded)
    }
  }

  loop {
    invariant results.map(decoded => decoded.original) + decoder.waiting() == recording
    invariant decoder.last_out() == recording.get(results.size - 1)
    invariant identical(
      decoder.trellis_now(),
      replay.trellis_at(start, options.thresholds, recording, recording.size, results.size),
    )
    invariant keeps_events_in(format, model, recording, options, results)
    invariant follows_guesses_in(start, recording, options, results)
    invariant every decoded in results { keeps_promises(format, options, decoded) }

    decreases decoder.queue.size

    spec before = decoder.trellis_now()
    last = decoder.drain() else break
    proof follows_one_more(start, recording, options, results, before, decoder, last)
    results.push(last)
  }

  results
}

// The same, with the report that the Decoder would have given after draining.
pub fn decode_and_report(
  format: Format,
  model: Frozen<Model>,
  recording: [Reading],
  options: Options = Options {},
) -> (List<Decoded>, Report) fails WrongWordSize {
  claim never panics
  claim terminates
  claim fails == any reading in recording { reading.size != format.word_bits() }
  claim if succeeds {
    identical(result.0, decode(format, model, recording, options))
  }

  claim if succeeds {
    standings = result.0.map(decoded => decoded.standing)
    result.1.describes([], standings, options.allowance, has_waiting: false)
  }

  results = decode(format, model, recording, options)
  var tally = Tally.new(options.allowance)
  for at, decoded in results {
    invariant tally.standings() == results[..at].map(earlier => earlier.standing)

    tally.add(decoded.standing)
  }

  (results, tally.report(has_waiting: false))
}

fn release(
  format: Format,
  options: Options,
  edit queue: Queue,
  edit trellis: Trellis,
  edit spread: Spread,
  edit tally: Tally,
) -> Decoded? {
  proved require queue.size <= trellis.delay + 1 and trellis.format() == format
  proved require spread.format() == format and spread.max_candidates() == trellis.max_candidates()

  (thresholds, before) = (options.thresholds, queue.last_popped)
  original = try queue.pop()
  neighbors = Neighbors { before, after: queue.first() }
  estimate = trellis.estimate(queue.size, format.value_of(original.bits))
  var decoded = judge(format, thresholds, trellis.model, original, neighbors, estimate)
  decoded.range =
    outputs.range_of(decoded, estimate, thresholds.certain, trellis, queue.size, edit spread)
  decoded.standing = outputs.standing_of(decoded, options.limits)
  tally.add(decoded.standing)
  decoded
}

// What holds of every result, whichever call gave it out.
spec fn keeps_promises(format: Format, options: Options, decoded: Decoded) -> Bool {
  has_fair_verdict(format, options.thresholds, decoded)
    and format.can_spell(decoded.value)
    and decoded.has_fair_range(format, options.thresholds)
    and decoded.has_fair_standing(options.limits)
}

spec fn original_of(outcome: Decoded?) -> [Reading] {
  if outcome is some(decoded) { [decoded.original] } else { [] }
}

spec fn standing_of(outcome: Decoded?) -> [Standing] {
  if outcome is some(decoded) { [decoded.standing] } else { [] }
}

// Whether each stretch that's longer than the allowance has a result that's within.
spec fn keeps_within(standings: [Standing], allowance: Size) -> Bool {
  every start in 0..standings.size - allowance {
    any at in start..start + allowance + 1 { standings[at] is :within }
  }
}

// Whether the result that has just come out hides no event. The reading after it is now the oldest
// that's waiting, if it has arrived.
spec fn Decoder.keeps_events(self, before: Reading?, decoded: Decoded) -> Bool {
  neighbors = Neighbors { before, after: @waiting().first() }
  not hides_event(
    @format,
    @options.thresholds,
    @model(),
    decoded.original,
    neighbors,
    decoded.value,
  )
}

// The same for a recording's first results.
spec fn keeps_events_in(
  format: Format,
  model: Model,
  recording: [Reading],
  options: Options,
  results: [Decoded],
) -> Bool {
  every at, decoded in results {
    neighbors = neighbors_in(recording, options, at)
    not hides_event(format, options.thresholds, model, decoded.original, neighbors, decoded.value)
  }
}

// With no delay, each result is out before the next reading.
spec fn neighbors_in(recording: [Reading], options: Options, at: Size) -> Neighbors {
  after = if options.delay > 0 { recording.get(at + 1) } else { none }
  Neighbors { before: recording.get(at - 1), after }
}

spec fn Decoder.trellis_now(self) -> Trellis { @trellis }

spec fn new_trellis(format: Format, model: Frozen<Model>, options: Options) -> Trellis {
  Trellis.new(format, model, options.delay, options.candidates)
}

// Whether what has just come out follows this trellis's guess, and the verdict has left no trace in
// the trellis that the decoder goes on with.
spec fn Decoder.follows(self, heard: Trellis, before: Reading?, outcome: Decoded?) -> Bool {
  opaque

  decoded = outcome else return identical(@trellis_now(), heard)
  (guess, asked) = replay.ask(heard, decoded.original, @waiting().size)
  neighbors = Neighbors { before, after: @waiting().first() }
  follows_guess(@format, @options.thresholds, @model(), neighbors, guess, decoded)
    and allows_for_guess(decoded, guess)
    and identical(@trellis_now(), asked)
}

// The same for a recording's first results, beside a trellis that has seen no verdict at all.
spec fn follows_guesses_in(
  start: Trellis,
  recording: [Reading],
  options: Options,
  results: [Decoded],
) -> Bool {
  results.size <= recording.size
    and every at, decoded in results { follows_guess_at(start, recording, options, at, decoded) }
}

spec fn follows_guess_at(
  start: Trellis,
  recording: [Reading],
  options: Options,
  at: Size,
  decoded: Decoded,
) -> Bool {
  opaque

  require at < recording.size

  guess = replay.guess_at(start, options.thresholds, recording, at)
  neighbors = neighbors_in(recording, options, at)
  follows_guess(start.format(), options.thresholds, start.model, neighbors, guess, decoded)
    and allows_for_guess(decoded, guess)
}

// One step of `decode`, where `decoder` has just given out `next`. Inside those loops this takes a
// long search, which `stet add` gives up on. slow/add_package.sh checks for that.
proof fn follows_one_more(
  start: Trellis,
  recording: [Reading],
  options: Options,
  results: [Decoded],
  heard: Trellis,
  decoder: Decoder,
  next: Decoded,
) {
  spec at = results.size
  spec seen = min(at + 1 + options.delay, recording.size)

  require at < recording.size and follows_guesses_in(start, recording, options, results)
  require identical((decoder.format, decoder.model()), (start.format(), start.model))
  require identical(decoder.options, options) and start.delay == options.delay
  require next.original == recording[at] and decoder.waiting() == recording[at + 1..seen]
  require identical(heard, replay.trellis_at(start, options.thresholds, recording, seen, at))
  require decoder.follows(heard, recording.get(at - 1), next)

  claim follows_guesses_in(start, recording, options, results + [next])
  claim identical(
    decoder.trellis_now(),
    replay.trellis_at(start, options.thresholds, recording, seen, at + 1),
  )

  prove decoder.waiting().first() == neighbors_in(recording, options, at).after
}

// Whether two decoders differ in nothing but their limits, allowances and reports.
spec fn Decoder.decodes_like(self, other: Decoder) -> Bool {
  identical(
    (@format, @queue, @trellis, @spread),
    (other.format, other.queue, other.trellis, other.spread),
  )
    and identical(@options, Options {
      ..other.options,
      limits: @options.limits,
      allowance: @options.allowance,
    })
}

// Limits and phases change nothing about a result but its standing, since decoders start alike
// whatever their limits, and stay alike through each call. These three are only there to be proved.
fn start_alike(format: Format, model: Frozen<Model>, options: Options) -> ProofOnly<Bool> {
  claim result

  one = Decoder.new(format, model, options)
  other =
    Decoder.new(format, model, Options { ..options, limits: cell_limits.no_limits, allowance: 0 })
  proof_only(one.decodes_like(other))
}

fn push_alike(take one: Decoder, take other: Decoder, reading: Reading) -> ProofOnly<Bool> {
  proved require one.decodes_like(other) and reading.size == one.format.word_bits()
  claim succeeds and result

  (first, second) = (one.push(reading), other.push(reading))
  proof_only(
    one.decodes_like(other) and identical(without_standing(first), without_standing(second))
  )
}

fn drain_alike(take one: Decoder, take other: Decoder) -> ProofOnly<Bool> {
  proved require one.decodes_like(other)
  claim result

  (first, second) = (one.drain(), other.drain())
  proof_only(
    one.decodes_like(other) and identical(without_standing(first), without_standing(second))
  )
}

spec fn without_standing(outcome: Decoded?) -> Decoded? {
  outcome.map(decoded => Decoded { ..decoded, standing: :unsure })
}
