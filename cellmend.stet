// Mends battery temperature readings that came over a noisy wire, and keeps real jumps visible.
//
// Describe the wire with a Format, learn a Model from a reference log, and make a Decoder for each
// cell. Push that cell's Readings in order, and take each Decoded result as it comes out. The
// Decoder's Report says whether the cell has stayed within its Limits, which can differ from one
// phase of a test to the next.
//
// Each `claim` is a promise that's proved, and src/promises.stet defines the terms that they use.

pub module

// A panic would stop a battery test. This covers every module in src/, and all that they call.
must not panic

// This file has the calls and their promises. These have the rest of the module.
part src/promises, src/results, src/laws

import ./src/decoded as outputs
import ./src/format as formats
import ./src/limits as cell_limits
import ./src/model as models
import ./src/queue { Queue }
import ./src/range as ranges
import ./src/reading as readings
import ./src/replay
import ./src/report as reports { Tally }
import ./src/search
import ./src/spread { Spread }
import ./src/trellis { Trellis }
import ./src/verdict { is_trusted }

pub type Check = formats.Check
pub type CheckBits = formats.CheckBits
pub type DataBits = formats.DataBits
pub type Format = formats.Format
pub type FormatError = formats.FormatError

pub type Reading = readings.Reading
pub type ReadingError = readings.ReadingError
pub type WordBits = readings.WordBits

pub type Model = models.Model
pub type NothingToLearn = models.NothingToLearn

pub type CandidateLimit = search.CandidateLimit
pub type Chance = verdict.Chance
pub type ConfidentLevel = verdict.ConfidentLevel
pub type Decoded = outputs.Decoded
pub type Mark = verdict.Mark
pub type Range = ranges.Range
pub type Thresholds = verdict.Thresholds

pub type CrossedLimits = cell_limits.CrossedLimits
pub type Limits = cell_limits.Limits
pub type Outcome = reports.Outcome
pub type Phase = reports.Phase
pub type Report = reports.Report
pub type Standing = cell_limits.Standing

pub data Options {
  // How many later readings each result waits for. They're what tells a real jump from noise.
  delay: u8 = 4,
  // The most values that are considered one by one for a reading. A weak reading has at most 32,
  // and its other values are followed in spans.
  candidates: CandidateLimit = 12,
  thresholds: Thresholds = Thresholds {},
  // They decide each result's standing, and nothing else about it.
  limits: Limits = cell_limits.no_limits,
  // How many results in a row may be outside the limits, or unsure, in a cell that passes.
  allowance: Size = 0,
}

// A reading was made for some other format.
pub data WrongWordSize { expected: Int, found: Int }

pub WrongWordSize is Shown {
  fn text(self) -> Text {
    "the format's words have {@expected} bits, but the reading has {@found}"
  }
}

// A phase can't start until these readings have been drained.
pub data ReadingsWaiting { count: Int }

pub ReadingsWaiting is Shown {
  fn text(self) -> Text {
    "a phase can't start until the decoder is drained, and it has {@count} waiting"
  }
}

// Decodes one cell's readings.
pub type Decoder {
  pub readonly format: Format,
  // Its limits and allowance are those of the phase under way.
  pub readonly options: Options,
  queue: Queue,
  trellis: Trellis,
  spread: Spread,
  tally: Tally,
}
  // No reading waits longer than the delay.
  claim @queue.size <= @options.delay < @queue.capacity()
  claim @trellis.format() == @format and @trellis.delay == @options.delay
  claim @spread.format() == @format and @spread.max_candidates() == @trellis.max_candidates()
  claim @tally.allowance == @options.allowance

// The readings that have gone in and have no result yet, oldest first.
pub spec fn Decoder.waiting(self) -> [Reading] { @queue.items() }

// The reading whose result came out last.
pub spec fn Decoder.last_out(self) -> Reading? { @queue.last_popped }

// The standings of all the results that have come out in this phase, oldest first.
pub spec fn Decoder.standings(self) -> [Standing] { @tally.standings() }

// The phases before this one, oldest first.
pub spec fn Decoder.past_phases(self) -> [Phase] { @tally.past_phases() }

pub spec fn Decoder.model(self) -> Frozen<Model> { @trellis.model }

// Takes all the memory that the decoder will ever need. The model is shared, and not copied.
pub fn Decoder.new(format: Format, model: Frozen<Model>, options: Options = Options {}) -> Decoder {
  claim result.waiting() == [] and result.last_out() is none and result.standings() == []
  claim result.past_phases() == []
  claim identical((result.format, result.model(), result.options), (format, model, options))
  claim identical(result.trellis_now(), new_trellis(format, model, options))

  trellis = Trellis.new(format, model, options.delay, options.candidates)
  spread = Spread.new(format, options.candidates)
  queue = Queue.new(Int(options.delay) + 1)
  Decoder { format, options, queue, trellis, spread, tally: Tally.new(options.allowance) }
}

// Takes the next reading, and returns the result for the one that came `delay` readings before it,
// if there's such a reading waiting.
pub fn Decoder.push(edit self, reading: Reading) -> Decoded? fails WrongWordSize {
  claim never allocates
  claim never panics
  claim terminates
  claim identical((@format, @model(), @options), old (@format, @model(), @options))

  // Only a reading of the wrong size is refused, and that changes nothing.
  claim fails == (reading.size != @format.word_bits())
  claim if fails { identical(self, old self) }

  // Each reading gets one result, in order, as soon as the delay is up.
  claim if succeeds {
    (result is none) == ((old self).waiting().size < @options.delay)
  }

  claim if succeeds {
    (old self).waiting() + [reading] == originals_in(result) + @waiting()
  }

  claim if succeeds { @last_out() == (result?.original else (old self).last_out()) }

  // The result is truthful, and a reading that its neighbor bears out is never moved far.
  claim if succeeds and result is some(decoded) { keeps_promises(@format, @options, decoded) }
  claim if succeeds and result is some(decoded) { @keeps_events((old self).last_out(), decoded) }

  // It's the search's best guess, or else it's kept against that guess and is doubtful.
  claim if succeeds {
    heard = replay.after_reading((old self).trellis_now(), @options.thresholds, reading)
    @follows(heard, (old self).last_out(), result)
  }

  // It goes into the report, and a failed cell stays failed.
  claim if succeeds {
    @standings() == (old self).standings() + standings_in(result)
  }

  claim @past_phases() == (old self).past_phases()
  claim if (old self).report().outcome is :failed { @report().outcome is :failed }

  if reading.size != @format.word_bits() {
    fail WrongWordSize { expected: @format.word_bits(), found: reading.size }
  }

  if is_trusted(@format, @options.thresholds, reading) {
    @trellis.add_known(@format.value_of(reading.bits))
  } else {
    @trellis.add_noisy(reading)
  }

  @queue.push(reading)
  if @queue.size <= @options.delay { return none }
  release(@format, @options, edit @queue, edit @trellis, edit @spread, edit @tally)
}

// Returns the oldest waiting reading's result now, from the readings so far. Call it until it
// returns none when the wire stops or pauses. Pushing may then go on.
pub fn Decoder.drain(edit self) -> Decoded? {
  claim never allocates
  claim never panics
  claim terminates
  claim identical((@format, @model(), @options), old (@format, @model(), @options))

  // These are the promises of `push`, for a result that doesn't wait for the delay.
  claim (result is none) == ((old self).waiting().size == 0)
  claim (old self).waiting() == originals_in(result) + @waiting()
  claim @last_out() == (result?.original else (old self).last_out())
  claim if result is some(decoded) { keeps_promises(@format, @options, decoded) }
  claim if result is some(decoded) { @keeps_events((old self).last_out(), decoded) }
  claim @follows((old self).trellis_now(), (old self).last_out(), result)
  claim @standings() == (old self).standings() + standings_in(result)
  claim @past_phases() == (old self).past_phases()
  claim if (old self).report().outcome is :failed { @report().outcome is :failed }

  release(@format, @options, edit @queue, edit @trellis, edit @spread, edit @tally)
}

// Starts a new phase with the next reading, and replaces both the limits and the allowance. Drain
// the decoder and read its report first.
pub fn Decoder.start_phase(edit self, limits: Limits = cell_limits.no_limits, allowance: Size = 0)
    fails ReadingsWaiting {
  claim never allocates
  claim never panics
  claim terminates

  // So no reading is ever judged by the limits of a later phase than its own.
  claim fails == ((old self).waiting().size > 0)
  claim if fails { identical(self, old self) }
  claim if succeeds {
    identical(@options, Options { ..old @options, limits, allowance })
  }

  claim if succeeds {
    ended = Phase { standings: (old self).standings(), allowance: old @options.allowance }
    @past_phases() == (old self).past_phases() + [ended] and @standings() == []
  }

  claim if (old self).report().outcome is :failed { @report().outcome is :failed }

  // Nothing that the decoder remembers of the cell is touched.
  claim @decodes_like(old self)

  if @queue.size > 0 { fail ReadingsWaiting { count: @queue.size } }
  @options = Options { ..@options, limits, allowance }
  @tally = @tally.next_phase(allowance)
}

// How this phase has gone so far, and whether the cell has stayed within its limits in every phase.
pub fn Decoder.report(self) -> Report {
  claim never allocates
  claim result.describes(
    @past_phases(),
    @standings(),
    @options.allowance,
    has_waiting: @waiting().size > 0,
  )

  // A pass leaves no reading unseen, and no stretch in which the cell may have been outside.
  claim if result.outcome is :passed {
    @waiting() == []
      and keeps_within(@standings(), @options.allowance)
      and every phase in @past_phases() { keeps_within(phase.standings, phase.allowance) }
  }

  @tally.report(has_waiting: @queue.size > 0)
}

// The outcome of this phase alone. It can be passed for a cell that failed in an earlier phase.
pub fn Decoder.phase_outcome(self) -> Outcome {
  claim never allocates
  claim result.describes([], @standings(), @options.allowance, has_waiting: @waiting().size > 0)

  @tally.phase_outcome(has_waiting: @queue.size > 0)
}

// Decodes a whole recording of one cell, with the results that a Decoder would have given live.
pub fn decode(
  format: Format,
  model: Frozen<Model>,
  recording: [Reading],
  options: Options = Options {},
) -> List<Decoded> fails WrongWordSize {
  claim never panics
  claim terminates
  claim fails == any reading in recording { reading.size != format.word_bits() }
  claim if succeeds { result.map(decoded => decoded.original) == recording }
  claim if succeeds {
    every decoded in result { keeps_promises(format, options, decoded) }
  }

  // A reading that its neighbor bears out is never moved far.
  claim if succeeds { keeps_events_in(format, model, recording, options, result) }

  // Each result is the search's best guess, or else it's kept against that guess and is doubtful.
  claim if succeeds {
    follows_guesses_in(new_trellis(format, model, options), recording, options, result)
  }

  play_back(format, model, recording, options)
}

// The same, with the report that the Decoder would have given after draining.
pub fn decode_and_report(
  format: Format,
  model: Frozen<Model>,
  recording: [Reading],
  options: Options = Options {},
) -> (List<Decoded>, Report) fails WrongWordSize {
  claim never panics
  claim terminates
  claim fails == any reading in recording { reading.size != format.word_bits() }
  claim if succeeds {
    identical(result.0, decode(format, model, recording, options))
  }

  claim if succeeds {
    standings = result.0.map(decoded => decoded.standing)
    result.1.describes([], standings, options.allowance, has_waiting: false)
  }

  results = decode(format, model, recording, options)
  var tally = Tally.new(options.allowance)
  for at, decoded in results {
    invariant tally.standings() == results[..at].map(earlier => earlier.standing)

    tally.add(decoded.standing)
  }

  (results, tally.report(has_waiting: false))
}
