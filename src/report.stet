// Whether a cell stayed within its limits, kept up to date in fixed memory as results come out.

import ./limits { Standing }

pub type Outcome =
  // There's at least one result in this phase, no concern, and no reading waiting.
  | passed
  // There's a breach.
  | failed
  | undecided

// All but the outcome is about the phase under way.
pub data Report {
  // How many results have each standing.
  within: Int,
  above: Int,
  below: Int,
  unsure: Int,
  // The position at which there first were more results in a row than the allowance, each of them
  // above or below. Positions count the accepted readings of all phases, from 0.
  first_breach: Int?,
  // The same for results that aren't within.
  first_concern: Int?,
  // The cell's outcome, in which a breach or a concern from an earlier phase still counts.
  outcome: Outcome,
}

// Watches for the first run of results that's longer than the allowance. Its positions count from
// the start of the phase.
type Watch { length: Size = 0, first: Int? = none }

// A phase that has ended.
pub spec data Phase { standings: List<Standing>, allowance: Size }

// What has to be remembered of the phases that have ended.
type Past {
  total: Count = 0,
  has_breach: Bool = false,
  has_concern: Bool = false,
  phases: ProofOnly<List<Phase>> = proof_only([]),
}
  claim @total == min(results_in(@phases), Int.max_value())
  claim @has_breach == any_has_run(:breach, @phases)
  claim @has_concern == any_has_run(:concern, @phases)

pub type Tally {
  pub readonly allowance: Size,
  past: Past = Past {},
  // Counts stop at the largest Int, which no test will reach, since a decoder mustn't panic.
  total: Count = 0,
  within: Count = 0,
  above: Count = 0,
  below: Count = 0,
  unsure: Count = 0,
  breach: Watch = Watch {},
  concern: Watch = Watch {},
  seen: ProofOnly<List<Standing>> = proof_only([]),
}
  claim @total == min(@seen.size, Int.max_value())
  claim is_count(@within, @seen, :within) and is_count(@above, @seen, :above)
  claim is_count(@below, @seen, :below) and is_count(@unsure, @seen, :unsure)
  claim @breach.has_followed(:breach, @allowance, @seen)
  claim @concern.has_followed(:concern, @allowance, @seen)

type Count = Int where it >= 0

// The standings that have been added in this phase, oldest first.
pub spec fn Tally.standings(self) -> [Standing] { @seen }

pub spec fn Tally.past_phases(self) -> [Phase] { @past.phases }

pub fn Tally.new(allowance: Size) -> Tally {
  claim result.allowance == allowance and result.standings() == [] and result.past_phases() == []

  Tally { allowance }
}

pub fn Tally.next_phase(self, allowance: Size) -> Tally {
  claim result.allowance == allowance and result.standings() == []
  claim result.past_phases()
    == @past_phases() + [Phase { standings: @standings(), allowance: @allowance }]

  past = Past {
    total: @past.total.saturating_add(@total),
    has_breach: @past.has_breach or @breach.first is not none,
    has_concern: @past.has_concern or @concern.first is not none,
    phases: proof_only(@past.phases + [Phase { standings: @seen, allowance: @allowance }]),
  }

  Tally { allowance, past }
}

pub fn Tally.add(edit self, standing: Standing) {
  claim @allowance == old @allowance and @standings() == (old self).standings() + [standing]
  claim @past_phases() == (old self).past_phases()

  proof follows_one_more(@breach, :breach, @allowance, @seen, standing)
  proof follows_one_more(@concern, :concern, @allowance, @seen, standing)
  @breach = @breach.after(standing is :above | :below, @total, @allowance)
  @concern = @concern.after(standing is not :within, @total, @allowance)
  @total = @total.saturating_add(1)
  match standing {
    :within => @within = @within.saturating_add(1)
    :above => @above = @above.saturating_add(1)
    :below => @below = @below.saturating_add(1)
    :unsure => @unsure = @unsure.saturating_add(1)
  }

  @seen = proof_only(@seen + [standing])
}

inline fn Watch.after(self, is_in_run: Bool, position: Count, allowance: Size) -> Watch {
  if @first is not none { return self }
  if not is_in_run { return Watch {} }
  if @length < allowance {
    Watch { length: @length + 1 }
  } else {
    Watch { first: position - allowance }
  }
}

pub fn Tally.phase_outcome(self, has_waiting: Bool) -> Outcome {
  claim result.describes([], @standings(), @allowance, has_waiting)

  if @breach.first is not none {
    :failed
  } else if @total > 0 and @concern.first is none and not has_waiting {
    :passed
  } else {
    :undecided
  }
}

pub fn Tally.report(self, has_waiting: Bool) -> Report {
  claim result.describes(@past_phases(), @standings(), @allowance, has_waiting)

  // A new phase mustn't clear a cell that has failed, or that may have been outside its limits.
  alone = @phase_outcome(has_waiting)
  outcome: Outcome = if @past.has_breach {
    :failed
  } else if @past.has_concern and alone is :passed {
    :undecided
  } else {
    alone
  }

  Report {
    within: @within,
    above: @above,
    below: @below,
    unsure: @unsure,
    first_breach: @breach.first.map(at => @past.total.saturating_add(at)),
    first_concern: @concern.first.map(at => @past.total.saturating_add(at)),
    outcome,
  }
}

// Whether this is the report on a phase whose results have these standings, after the past ones.
pub spec fn Report.describes(
  self,
  past: [Phase],
  standings: [Standing],
  allowance: Size,
  has_waiting: Bool,
) -> Bool {
  is_count(@within, standings, :within)
    and is_count(@above, standings, :above)
    and is_count(@below, standings, :below)
    and is_count(@unsure, standings, :unsure)
    and is_first(@first_breach, :breach, allowance, standings, offset: results_in(past))
    and is_first(@first_concern, :concern, allowance, standings, offset: results_in(past))
    and @outcome.describes(past, standings, allowance, has_waiting)
}

pub spec fn Outcome.describes(
  self,
  past: [Phase],
  standings: [Standing],
  allowance: Size,
  has_waiting: Bool,
) -> Bool {
  has_breach = any_has_run(:breach, past) or has_run(:breach, allowance, standings)
  has_concern = any_has_run(:concern, past) or has_run(:concern, allowance, standings)

  (self is :failed) == has_breach
    and (self is :passed) == (standings.size > 0 and not has_concern and not has_waiting)
}

spec fn is_count(count: Int, standings: [Standing], standing: Standing) -> Bool {
  count == min(standings.count(one => one == standing), Int.max_value())
}

type Run = breach | concern

spec fn Run.includes(self, standing: Standing) -> Bool {
  match self {
    :breach => standing is :above or standing is :below
    :concern => standing is not :within
  }
}

// Whether more than the allowance of results in a row, from `start` on, belong in such a run.
spec fn begins_at(start: Int, run: Run, allowance: Size, standings: [Standing]) -> Bool {
  0 <= start < standings.size - allowance
    and every at in start..start + allowance + 1 { run.includes(standings[at]) }
}

spec fn has_run(run: Run, allowance: Size, standings: [Standing]) -> Bool {
  any start in 0..standings.size { begins_at(start, run, allowance, standings) }
}

// Each phase goes by its own allowance, and no run spans two of them.
spec fn any_has_run(run: Run, phases: [Phase]) -> Bool {
  any phase in phases { has_run(run, phase.allowance, phase.standings) }
}

spec fn results_in(phases: [Phase]) -> Int { phases.sum(phase => phase.standings.size) }

// `offset` is the position of the first of these standings.
spec fn is_first(
  first: Int?,
  run: Run,
  allowance: Size,
  standings: [Standing],
  offset: Int,
) -> Bool {
  position = first else return not has_run(run, allowance, standings)
  start = position - offset
  has_run(run, allowance, standings)
    and (if offset + standings.size <= Int.max_value() {
      begins_at(start, run, allowance, standings)
        and every earlier in 0..start { not begins_at(earlier, run, allowance, standings) }
    })
}

// Until it has found a run, its length is that of the one under way.
spec fn Watch.has_followed(self, run: Run, allowance: Size, standings: [Standing]) -> Bool {
  start = standings.size - @length

  is_first(@first, run, allowance, standings, offset: 0)
    and (if @first is none {
      @length <= allowance
        and start >= 0
        and (every at in start..standings.size { run.includes(standings[at]) })
        and (start == 0 or not run.includes(standings[start - 1]))
    })
}

proof fn follows_one_more(
  watch: Watch,
  run: Run,
  allowance: Size,
  seen: [Standing],
  next: Standing,
) {
  require watch.has_followed(run, allowance, seen)

  spec after = watch.after(run.includes(next), min(seen.size, Int.max_value()), allowance)
  claim after.has_followed(run, allowance, seen + [next])

  // Only the run that ends with the new result can be a new one.
  longer = seen + [next]
  newest = seen.size - allowance

  if watch.first is none {
    prove begins_at(newest, run, allowance, longer)
      == (run.includes(next) and watch.length == allowance)
  }
}
