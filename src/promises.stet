// The terms in which cellmend.stet states its promises. Only claims use them.

part of cellmend

import ./decoded { allows_for_guess }
import ./verdict { follows_guess, has_fair_verdict, hides_event }

// What holds of every result, whichever call gave it out. Its mark and certainty tell the truth
// (src/verdict.stet), its value and range fit the format, and its standing goes by its whole range
// (src/decoded.stet).
spec fn keeps_promises(format: Format, options: Options, decoded: Decoded) -> Bool {
  has_fair_verdict(format, options.thresholds, decoded)
    and format.can_spell(decoded.value)
    and decoded.has_fair_range(format, options.thresholds)
    and decoded.has_fair_standing(options.limits)
}

// These two are empty if no result came out.
spec fn originals_in(outcome: Decoded?) -> [Reading] {
  if outcome is some(decoded) { [decoded.original] } else { [] }
}

spec fn standings_in(outcome: Decoded?) -> [Standing] {
  if outcome is some(decoded) { [decoded.standing] } else { [] }
}

// Whether each stretch that's longer than the allowance has a result that's within.
spec fn keeps_within(standings: [Standing], allowance: Size) -> Bool {
  every start in 0..standings.size - allowance {
    any at in start..start + allowance + 1 { standings[at] is :within }
  }
}

// Whether the result that has just come out hides no event. The reading after it is now the oldest
// that's waiting, if it has arrived.
spec fn Decoder.keeps_events(self, before: Reading?, decoded: Decoded) -> Bool {
  neighbors = Neighbors { before, after: @waiting().first() }
  not hides_event(
    @format,
    @options.thresholds,
    @model(),
    decoded.original,
    neighbors,
    decoded.value,
  )
}

// The same for a recording's first results.
spec fn keeps_events_in(
  format: Format,
  model: Model,
  recording: [Reading],
  options: Options,
  results: [Decoded],
) -> Bool {
  every at, decoded in results {
    neighbors = neighbors_in(recording, options, at)
    not hides_event(format, options.thresholds, model, decoded.original, neighbors, decoded.value)
  }
}

// With no delay, each result is out before the next reading.
spec fn neighbors_in(recording: [Reading], options: Options, at: Size) -> Neighbors {
  after = if options.delay > 0 { recording.get(at + 1) } else { none }
  Neighbors { before: recording.get(at - 1), after }
}

spec fn Decoder.trellis_now(self) -> Trellis { @trellis }

spec fn new_trellis(format: Format, model: Frozen<Model>, options: Options) -> Trellis {
  Trellis.new(format, model, options.delay, options.candidates)
}

// Whether what has just come out follows this trellis's guess, and the verdict has left no trace in
// the trellis that the decoder goes on with.
spec fn Decoder.follows(self, heard: Trellis, before: Reading?, outcome: Decoded?) -> Bool {
  opaque

  decoded = outcome else return identical(@trellis_now(), heard)
  (guess, asked) = replay.ask(heard, decoded.original, @waiting().size)
  neighbors = Neighbors { before, after: @waiting().first() }
  follows_guess(@format, @options.thresholds, @model(), neighbors, guess, decoded)
    and allows_for_guess(decoded, guess)
    and identical(@trellis_now(), asked)
}

// The same for a recording's first results, beside a trellis that has seen no verdict at all.
spec fn follows_guesses_in(
  start: Trellis,
  recording: [Reading],
  options: Options,
  results: [Decoded],
) -> Bool {
  results.size <= recording.size
    and every at, decoded in results { follows_guess_at(start, recording, options, at, decoded) }
}

spec fn follows_guess_at(
  start: Trellis,
  recording: [Reading],
  options: Options,
  at: Size,
  decoded: Decoded,
) -> Bool {
  opaque

  require at < recording.size

  guess = replay.guess_at(start, options.thresholds, recording, at)
  neighbors = neighbors_in(recording, options, at)
  follows_guess(start.format(), options.thresholds, start.model, neighbors, guess, decoded)
    and allows_for_guess(decoded, guess)
}

// Whether two decoders differ in nothing but their limits, allowances and reports.
spec fn Decoder.decodes_like(self, other: Decoder) -> Bool {
  identical(
    (@format, @queue, @trellis, @spread),
    (other.format, other.queue, other.trellis, other.spread),
  )
    and identical(@options, Options {
      ..other.options,
      limits: @options.limits,
      allowance: @options.allowance,
    })
}
