// One reading's place in the trellis, and the forward and backward steps between two of them.
//
// A state is a candidate value, or a span of values, together with the trend that led to it. One
// more state, "elsewhere", stands for all the far-off values that were left out. Through it, the
// trellis can admit that it has lost track, as at the start or after a long gap, and pick up again
// from the wire.

import ./format { Format }
import ./model { ByTrend, Model, Trend, trend_count }
import ./search { Anchor, Candidate, CandidateLimit, Unlisted }
import ./span { Span, each_bucket, most_spans }
import ./steps { Bucket, bucket_of }
import ./verdict { Estimate }
import ./weak_run { WeakRun, no_run }

const no_weight: ByTrend = [0.0; trend_count]

// A rival is dropped if it's this much less likely than a fresh jump to its value, since no later
// reading could then make it matter.
const hopeless = 1.0e-3

// A new level is worth a second look at the earlier readings once it has this chance.
const plausible = 1.0e-3

const settled_chance = 0.999

// A number for each state of a column.
pub type Weights { listed: List<ByTrend>, elsewhere: F64 }

pub spec fn Weights.max_candidates(self) -> Int { @listed.size - most_spans }

pub fn Weights.new(max_candidates: CandidateLimit) -> Weights {
  claim result.max_candidates() == max_candidates

  Weights { listed: List.filled(Int(max_candidates) + most_spans, no_weight), elsewhere: 1.0 }
}

// Where a column's chance is, given the readings on both sides.
pub data Chances {
  // A candidate's or a span's chance is its weight times this.
  per_weight: F64,
  // The rest is on values that were left out of both: close to the last leader, a jump away from
  // it, or wherever the wire allows, as when the reading before was "elsewhere" too.
  near: F64,
  far: F64,
  astray: F64,
}

// What a column is told of its own reading.
pub data Listing {
  candidates: [Candidate],
  spans: [Span] = [],
  unlisted: Unlisted = Unlisted {},
  is_weak: Bool = false,
}

pub type Column {
  // The chance of each value after "elsewhere".
  uniform_chance: F64,
  // The candidates, each as a span of one value, and then any spans for the values around them.
  spans: List<Span>,
  pub readonly candidate_count: Size = 0,
  // How many candidates and spans there are in all.
  pub readonly size: Size = 0,
  // The weak readings in a row that end with this one.
  pub readonly weak_run: WeakRun = no_run,
  // The chance of each state, given this reading and the earlier ones.
  forward: Weights,
  // The weights of the steps into "elsewhere", from any candidate or span, and from "elsewhere".
  stray: F64 = 0.0,
  stay_astray: F64 = 0.0,
  // What the forward weights were multiplied by to add up to 1. Going back, it prevents underflow.
  pub readonly scale: F64 = 1.0,
  // The states' share of the chance. The rest is on close values that no candidate or span has.
  pub readonly coverage: F64 = 1.0,
}
  claim 0 < @max_candidates()
    and @candidate_count <= @max_candidates()
    and @forward.max_candidates() == @max_candidates()
  claim @candidate_count <= @size <= @candidate_count + most_spans

// The most candidates that it has room for.
pub spec fn Column.max_candidates(self) -> Int { @spans.size - most_spans }

// Whether the format can spell each span. Those that aren't in use count too, since a column
// with none gives the first as its estimate.
pub spec fn Column.fits(self, format: Format) -> Bool {
  every span in @spans { span.fits(format) }
}

// A column that knows nothing, as before the first reading.
pub fn Column.new(format: Format, max_candidates: CandidateLimit) -> Column {
  claim result.max_candidates() == max_candidates
  claim every any_format: Format { result.fits(any_format) }

  spans = List.filled(Int(max_candidates) + most_spans, Span.only(0, 0.0))
  Column { uniform_chance: format.uniform_chance(), spans, forward: Weights.new(max_candidates) }
}

// Makes this the column that follows `previous`, whatever it held before.
pub fn Column.step_forward(edit self, model: Model, previous: Column, listing: Listing) {
  proved require listing.candidates.size <= @max_candidates() and listing.spans.size <= most_spans
  claim @max_candidates() == old @max_candidates()
  claim identical(
    @spans,
    listing.candidates.map(one => Span.only(one.value, one.wire_chance))
      + listing.spans
      + (old @spans)[listing.candidates.size + listing.spans.size..],
  )

  Listing { candidates, spans, unlisted, is_weak } = listing
  @weak_run = previous.weak_run.next(is_weak)
  (@candidate_count, @size) = (candidates.size, candidates.size + spans.size)
  for at, one in candidates { @spans[at] = Span.only(one.value, one.wire_chance) }
  @spans[candidates.size..@size].copy_from(spans)
  was_listed = previous.listed_chance()
  @stray = unlisted.far
  @stay_astray = unlisted.wire_chance * @uniform_chance
  @forward.elsewhere = was_listed * @stray + previous.forward.elsewhere * @stay_astray
  var total = @forward.elsewhere
  for j, to in @spans[..@size] {
    var weights = no_weight
    weights[Int(Trend.unknown)] =
      previous.forward.elsewhere * @uniform_chance * model.grid.odds_of(to.value)
    previous.each_step(model, previous.forward, to, is_later: true, (_, before, bucket, share) => {
      chance = dot(before, model.chances_of(bucket))
      weights[Int(model.trend_of(bucket))] += share * chance
    })

    @forward.listed[j] = weights
    total += total_of(weights) * to.wire_chance
  }

  @scale = 1.0 / total
  @coverage = total / (total + was_listed * unlisted.near)
  @forward.elsewhere *= @scale
  for j, to in @spans[..@size] {
    factor = to.wire_chance * @scale
    for edit weight in @forward.listed[j] { weight *= factor }
  }
}

// Sets the backward weights for a column with no later readings to go by.
pub fn Column.start_backward(self, edit backward: Weights) {
  proved require backward.max_candidates() == @max_candidates()
  claim backward.max_candidates() == @max_candidates()

  backward.listed[..@size].fill([1.0; trend_count])
  backward.elsewhere = 1.0
}

// Works out how well each state explains the later readings, from the same for the next column.
pub fn Column.step_backward(
  self,
  model: Model,
  next: Column,
  later: Weights,
  edit backward: Weights,
) {
  proved require backward.max_candidates() == @max_candidates()
    and later.max_candidates() == next.max_candidates()
  claim backward.max_candidates() == @max_candidates()

  for i, from in @listed() {
    var weights = [later.elsewhere * next.stray * next.scale; trend_count]
    next.each_step(model, later, from, is_later: false, (to, after, bucket, share) => {
      onward = share * to.wire_chance * next.scale * after[Int(model.trend_of(bucket))]
      chances = model.chances_of(bucket)
      for t, edit weight in weights { weight += onward * chances[t] }
    })

    backward.listed[i] = weights
  }

  backward.elsewhere = later.elsewhere * next.stay_astray * next.scale
  for j, to in next.listed() {
    factor = to.wire_chance * next.scale * model.grid.odds_of(to.value)
    backward.elsewhere += @uniform_chance * factor * later.listed[j][Int(Trend.unknown)]
  }

  // Nothing else bounds the backward weight of a state that is ruled out, and it could overflow.
  if @forward.elsewhere < 1.0e-200 { backward.elsewhere = 0.0 }
}

// Visits each bucket that a step between each of its spans and a neighboring column's can be in.
// `visit` is given the span, its weights, the bucket, and the bucket's share of those steps.
inline fn Column.each_step(
  self,
  model: Model,
  weights: Weights,
  other: Span,
  is_later: Bool,
  visit: fn(Span, ByTrend, Bucket, F64),
) {
  proved require weights.max_candidates() == @max_candidates()

  // Most steps are from one value to one value, in counts, and need far less work.
  simple = if model.grid.stride == 1 and other.count == 1 { @candidate_count } else { 0 }
  for at, span in @spans[..simple] {
    step = Int(other.value) - span.value
    visit(span, weights.listed[at], bucket_of(if is_later { step } else { -step }), 1.0)
  }

  for at in simple..@size {
    (span, by_trend) = (@spans[at], weights.listed[at])
    (from, to) = if is_later { (span, other) } else { (other, span) }
    each_bucket(model.grid, from, to, (bucket, share) => visit(span, by_trend, bucket, share))
  }
}

// The likeliest value and the chance of the `spelled` value, given the readings on both sides. A
// span offers only its middle value, and the spelled one has a chance only if it's a candidate.
pub fn Column.estimate(self, backward: Weights, spelled: i32) -> Estimate {
  proved require backward.max_candidates() == @max_candidates()
  claim any span in @spans { span.value == result.value }

  var best = 0, best_weight = 0.0, spelled_weight = 0.0
  var total = @forward.elsewhere * backward.elsewhere
  for i in 0..@size {
    total += @weight_of(i, backward)
    weight = @per_value(i, @weight_of(i, backward))
    if weight > best_weight { (best, best_weight) = (i, weight) }
    if i < @candidate_count and @spans[i].value == spelled { spelled_weight = weight }
  }

  Estimate {
    value: @spans[best].value,
    certainty: @coverage * best_weight / total,
    spelled_certainty: @coverage * spelled_weight / total,
  }
}

pub inline fn Column.weight_of(self, at: Size, backward: Weights) -> F64 {
  proved require at < @size and backward.max_candidates() == @max_candidates()

  dot(@forward.listed[at], backward.listed[at])
}

// A span's chance, given this reading and the earlier ones.
pub inline fn Column.chance_of(self, at: Size) -> F64 {
  proved require at < @size

  total_of(@forward.listed[at])
}

inline fn Column.per_value(self, at: Size, amount: F64) -> F64 {
  proved require at < @size

  if at < @candidate_count { amount } else { amount / F64(@spans[at].count) }
}

pub inline fn Column.has_spans(self) -> Bool { @size > @candidate_count }

// The chance that's on spans other than the candidates, and the chance that's "elsewhere".
pub inline fn Column.span_chance(self) -> F64 {
  @forward.listed[@candidate_count..@size].sum(weights => total_of(weights))
}

pub inline fn Column.elsewhere(self) -> F64 { @forward.elsewhere }

// The chance that's "elsewhere", or on spans that are wider than this.
pub fn Column.chance_wider_than(self, width: Int) -> F64 {
  var chance = @forward.elsewhere
  for at, span in @listed() {
    if Int(span.highest) - span.lowest > width { chance += @chance_of(at) }
  }

  chance
}

pub fn Column.chances(self, previous: Column, backward: Weights) -> Chances {
  proved require backward.max_candidates() == @max_candidates()

  var total = @forward.elsewhere * backward.elsewhere
  for i in 0..@size { total += @weight_of(i, backward) }
  per_weight = @coverage / total
  far = previous.listed_chance() * @stray * @scale
  astray = previous.forward.elsewhere * @stay_astray * @scale
  chances = Chances {
    per_weight,
    near: 1.0 - @coverage,
    far: far * backward.elsewhere * per_weight,
    astray: astray * backward.elsewhere * per_weight,
  }

  if not @weak_run.has_outlasted_burst() { return chances }
  Chances { per_weight, near: 0.0, far: 0.0, astray: chances.near + chances.far + chances.astray }
}

// Whether the wire and the earlier readings agree so well that later ones needn't be asked.
pub inline fn Column.is_settled(self) -> Bool {
  @size == 1 and @spans[0].wire_chance * @coverage - @forward.elsewhere >= settled_chance
}

// Whether this value is a candidate, or the middle of a span.
pub fn Column.has(self, value: i32) -> Bool { @listed().any(span => span.value == value) }

// Whether one of its spans has this value, and gives it a chance of more than `least`.
pub fn Column.covers(self, value: i32, least: F64) -> Bool {
  for at, span in @listed() {
    if span.lowest <= value <= span.highest and @per_value(at, @chance_of(at)) > least {
      return true
    }
  }

  false
}

// The likeliest value so far.
pub fn Column.leader(self) -> Anchor? { @likeliest((_, _) => true) }

// Where the next reading should be looked for: around the leader, and around its best rival at
// another level, which is what follows a jump that isn't yet believed.
pub fn Column.anchors(self, model: Model) -> (Anchor?, Anchor?) {
  leader = @leader() else return (none, none)
  rival = @likeliest((value, chance) => {
    step = Int(value) - leader.value
    model.is_jump(step) and chance > hopeless * model.peak(leader.trend, step, step)
  })

  (leader, rival)
}

// A value that has become plausible, though it's a jump away from the previous column's leader.
pub fn Column.new_level(self, model: Model, previous: Column) -> i32? {
  before = try previous.leader()
  level = try @likeliest(
    (value, chance) => chance > plausible and model.is_jump(Int(value) - before.value)
  )?.value

  was_allowed_for = @weak_run.has_outlasted_burst() and previous.covers(level, plausible / 10.0)
  if was_allowed_for { none } else { level }
}

inline fn Column.likeliest(self, is_eligible: fn(i32, F64) -> Bool) -> Anchor? {
  var best: Int? = none, best_chance = 0.0
  for i, span in @listed() {
    chance = @per_value(i, @chance_of(i))
    if chance > best_chance and is_eligible(span.value, chance) {
      (best, best_chance) = (i, chance)
    }
  }

  @anchor_at(try best)
}

// A span's middle value, and its likeliest trend.
pub inline fn Column.anchor_at(self, at: Size) -> Anchor {
  proved require at < @size

  weights = @forward.listed[at]
  var trend = 0
  for t in 1..trend_count {
    if weights[t] > weights[trend] { trend = t }
  }

  Anchor { value: @spans[at].value, trend: Trend.all[trend] }
}

inline fn Column.listed_chance(self) -> F64 {
  var total = 0.0
  for weights in @forward.listed[..@size] { total += total_of(weights) }
  total
}

pub inline fn Column.listed(self) -> [Span] { @spans[..@size] }

// This adds in pairs, so that the additions don't wait for each other.
inline fn total_of(w: ByTrend) -> F64 {
  ((w[0] + w[4]) + (w[2] + w[6])) + ((w[1] + w[5]) + (w[3] + w[7]))
}

inline fn dot(a: ByTrend, b: ByTrend) -> F64 {
  var products = no_weight
  for t in 0..trend_count { products[t] = a[t] * b[t] }
  total_of(products)
}
