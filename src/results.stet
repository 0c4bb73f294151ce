// How cellmend.stet gives out one result, and a whole recording's.

part of cellmend

import ./verdict { Neighbors, judge }

// The result for the oldest waiting reading, if there is one.
fn release(
  format: Format,
  options: Options,
  edit queue: Queue,
  edit trellis: Trellis,
  edit spread: Spread,
  edit tally: Tally,
) -> Decoded? {
  proved require queue.size <= trellis.delay + 1 and trellis.format() == format
  proved require spread.format() == format and spread.max_candidates() == trellis.max_candidates()

  (thresholds, before) = (options.thresholds, queue.last_popped)
  original = try queue.pop()
  neighbors = Neighbors { before, after: queue.first() }
  estimate = trellis.estimate(queue.size, format.value_of(original.bits))
  var decoded = judge(format, thresholds, trellis.model, original, neighbors, estimate)
  decoded.range =
    outputs.range_of(decoded, estimate, thresholds.certain, trellis, queue.size, edit spread)
  decoded.standing = outputs.standing_of(decoded, options.limits)
  tally.add(decoded.standing)
  decoded
}

// Pushes each reading through a new decoder, and then drains it. It's the body of `decode`, with
// the same claims, and is here to keep their proof out of a user's way.
fn play_back(
  format: Format,
  model: Frozen<Model>,
  recording: [Reading],
  options: Options,
) -> List<Decoded> fails WrongWordSize {
  claim never panics
  claim terminates
  claim fails == any reading in recording { reading.size != format.word_bits() }
  claim if succeeds { result.map(decoded => decoded.original) == recording }
  claim if succeeds {
    every decoded in result { keeps_promises(format, options, decoded) }
  }

  claim if succeeds { keeps_events_in(format, model, recording, options, result) }
  claim if succeeds {
    follows_guesses_in(new_trellis(format, model, options), recording, options, result)
  }

  var decoder = Decoder.new(format, model, options), results = List<Decoded>()
  spec start = decoder.trellis_now()
  results.reserve(recording.size)

  // The prover can find some of these invariants itself, but only by a long search.
  for at, reading in recording {
    invariant results.map(decoded => decoded.original) + decoder.waiting() == recording[..at]
    invariant every i in 0..at { recording[i].size == format.word_bits() }
    invariant decoder.last_out() == recording.get(results.size - 1)
    invariant results.size == max(at - options.delay, 0)
    invariant identical(
      decoder.trellis_now(),
      replay.trellis_at(start, options.thresholds, recording, at, results.size),
    )
    invariant every decoded in results { keeps_promises(format, options, decoded) }
    invariant keeps_events_in(format, model, recording, options, results)
    invariant follows_guesses_in(start, recording, options, results)

    spec before = decoder.trellis_now()
    outcome = decoder.push(reading)
    spec heard = replay.trellis_at(start, options.thresholds, recording, at + 1, results.size)
    prove identical(heard, replay.after_reading(before, options.thresholds, reading))
    if outcome is some(decoded) {
      proof follows_one_more(start, recording, options, results, heard, decoder, decoded)
      results.push(decoded)
    }
  }

  loop {
    invariant results.map(decoded => decoded.original) + decoder.waiting() == recording
    invariant decoder.last_out() == recording.get(results.size - 1)
    invariant identical(
      decoder.trellis_now(),
      replay.trellis_at(start, options.thresholds, recording, recording.size, results.size),
    )
    invariant every decoded in results { keeps_promises(format, options, decoded) }
    invariant keeps_events_in(format, model, recording, options, results)
    invariant follows_guesses_in(start, recording, options, results)

    decreases decoder.queue.size

    spec before = decoder.trellis_now()
    last = decoder.drain() else break
    proof follows_one_more(start, recording, options, results, before, decoder, last)
    results.push(last)
  }

  results
}

// One step of `play_back`, where `decoder` has just given out `next`. Inside those loops this takes
// a long search, which `stet add` gives up on. slow/add_package.sh checks for that.
proof fn follows_one_more(
  start: Trellis,
  recording: [Reading],
  options: Options,
  results: [Decoded],
  heard: Trellis,
  decoder: Decoder,
  next: Decoded,
) {
  spec at = results.size
  spec seen = min(at + 1 + options.delay, recording.size)

  require at < recording.size and follows_guesses_in(start, recording, options, results)
  require identical((decoder.format, decoder.model()), (start.format(), start.model))
  require identical(decoder.options, options) and start.delay == options.delay
  require next.original == recording[at] and decoder.waiting() == recording[at + 1..seen]
  require identical(heard, replay.trellis_at(start, options.thresholds, recording, seen, at))
  require decoder.follows(heard, recording.get(at - 1), next)

  claim follows_guesses_in(start, recording, options, results + [next])
  claim identical(
    decoder.trellis_now(),
    replay.trellis_at(start, options.thresholds, recording, seen, at + 1),
  )

  prove decoder.waiting().first() == neighbors_in(recording, options, at).after
}
