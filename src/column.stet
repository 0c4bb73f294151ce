// One reading's place in the trellis, and the forward and backward steps between two of them.
//
// A state is a candidate value together with the trend that led to it. One more state, "elsewhere",
// stands for all the far-off values that the search left out. Through it, the trellis can admit
// that it has lost track, as at the start or after a long gap, and pick up again from the wire.

import ./format { Format }
import ./model { ByTrend, Model, Trend, trend_count }
import ./search { Anchor, Candidate, CandidateLimit, Unlisted }
import ./steps { bucket_of }
import ./verdict { Estimate }

const no_weight: ByTrend = [0.0; trend_count]

// A rival is dropped if it's this much less likely than a fresh jump to its value, since no later
// reading could then make it matter.
const hopeless = 1.0e-3

// A new level is worth a second look at the earlier readings once it has this chance.
const plausible = 1.0e-3

const settled_chance = 0.999

// A number for each state of a column.
pub type Weights { listed: List<ByTrend>, elsewhere: F64 }

pub spec fn Weights.limit(self) -> Int { @listed.size }

pub fn Weights.new(limit: CandidateLimit) -> Weights {
  claim result.limit() == limit

  Weights { listed: List.filled(limit, no_weight), elsewhere: 1.0 }
}

// Where a column's chance is, given the readings on both sides.
pub data Chances {
  // A candidate's chance is its weight times this.
  per_weight: F64,
  // The rest is on values that were left out: close to the last leader, a jump away from it, or
  // anywhere because the reading before was "elsewhere" too.
  near: F64,
  far: F64,
  astray: F64,
}

pub type Column {
  candidates: List<Candidate>,
  pub readonly size: Size = 0,
  // The chance of each state, given this reading and the earlier ones.
  forward: Weights,
  // The weights of the steps into "elsewhere", from any candidate and from "elsewhere".
  stray: F64 = 0.0,
  stay_astray: F64 = 0.0,
  // What the forward weights were multiplied by to add up to 1. Going back, it prevents underflow.
  scale: F64 = 1.0,
  // The states' share of the chance. The rest is on close values that the list had no room for.
  coverage: F64 = 1.0,
}
  claim 0 < @limit() and @size <= @limit() and @forward.limit() == @limit()

// The most candidates that it has room for.
pub spec fn Column.limit(self) -> Int { @candidates.size }

// Whether the format can spell each candidate. Those that aren't in use count too, since a column
// with none gives the first as its estimate.
pub spec fn Column.fits(self, format: Format) -> Bool {
  every candidate in @candidates { format.can_spell(candidate.value) }
}

// A column that knows nothing, as before the first reading.
pub fn Column.new(limit: CandidateLimit) -> Column {
  claim result.limit() == limit
  claim every format: Format { result.fits(format) }

  Column { candidates: List.filled(limit, Candidate {}), forward: Weights.new(limit) }
}

// Makes this the column that follows `previous`. `any_value` is the chance of each value after
// "elsewhere".
pub fn Column.step_forward(
  edit self,
  model: Model,
  any_value: F64,
  previous: Column,
  found: [Candidate],
  unlisted: Unlisted,
) {
  proved require found.size <= @limit()
  claim @limit() == old @limit()
  claim identical(@candidates, found + (old @candidates)[found.size..])

  @size = found.size
  @candidates[..found.size].copy_from(found)
  was_listed = previous.listed_chance()
  @stray = unlisted.far
  @stay_astray = unlisted.wire_chance * any_value
  @forward.elsewhere = was_listed * @stray + previous.forward.elsewhere * @stay_astray
  var total = @forward.elsewhere
  for j, to in found {
    var weights = no_weight
    weights[Int(Trend.unknown)] =
      previous.forward.elsewhere * any_value * model.grid.odds_of(to.value)
    for i, from in previous.listed() {
      (strides, share) = model.grid.round(Int(to.value) - from.value)
      bucket = bucket_of(strides)
      chance = dot(previous.forward.listed[i], model.chances_of(bucket))
      weights[Int(model.trend_of(bucket))] += share * chance
    }

    @forward.listed[j] = weights
    total += total_of(weights) * to.wire_chance
  }

  @scale = 1.0 / total
  @coverage = total / (total + was_listed * unlisted.near)
  @forward.elsewhere *= @scale
  for j, to in found {
    factor = to.wire_chance * @scale
    for edit weight in @forward.listed[j] { weight *= factor }
  }
}

// Sets the backward weights for a column with no later readings to go by.
pub fn Column.start_backward(self, edit backward: Weights) {
  proved require backward.limit() == @limit()
  claim backward.limit() == @limit()

  backward.listed[..@size].fill([1.0; trend_count])
  backward.elsewhere = 1.0
}

// Works out how well each state explains the later readings, from the same for the next column.
pub fn Column.step_backward(
  self,
  model: Model,
  any_value: F64,
  next: Column,
  later: Weights,
  edit backward: Weights,
) {
  proved require backward.limit() == @limit() and later.limit() == next.limit()
  claim backward.limit() == @limit()

  backward.listed[..@size].fill([later.elsewhere * next.stray * next.scale; trend_count])
  backward.elsewhere = later.elsewhere * next.stay_astray * next.scale
  for j, to in next.listed() {
    factor = to.wire_chance * next.scale
    from_elsewhere = any_value * model.grid.odds_of(to.value)
    backward.elsewhere += from_elsewhere * factor * later.listed[j][Int(Trend.unknown)]
    for i, from in @listed() {
      (strides, share) = model.grid.round(Int(to.value) - from.value)
      bucket = bucket_of(strides)
      onward = share * factor * later.listed[j][Int(model.trend_of(bucket))]
      chances = model.chances_of(bucket)
      for t, edit weight in backward.listed[i] { weight += onward * chances[t] }
    }
  }

  // Nothing else bounds the backward weight of a state that is ruled out, and it could overflow.
  if @forward.elsewhere < 1.0e-200 { backward.elsewhere = 0.0 }
}

// The likeliest candidate and the chance of the `spelled` value, given the readings on both sides.
pub fn Column.estimate(self, backward: Weights, spelled: i32) -> Estimate {
  proved require backward.limit() == @limit()
  claim any candidate in @candidates { candidate.value == result.value }

  var best = 0, best_weight = 0.0, spelled_weight = 0.0
  var total = @forward.elsewhere * backward.elsewhere
  for i in 0..@size {
    weight = @weight_of(i, backward)
    total += weight
    if weight > best_weight { (best, best_weight) = (i, weight) }
    if @candidates[i].value == spelled { spelled_weight = weight }
  }

  Estimate {
    value: @candidates[best].value,
    certainty: @coverage * best_weight / total,
    spelled_certainty: @coverage * spelled_weight / total,
  }
}

pub inline fn Column.weight_of(self, candidate: Size, backward: Weights) -> F64 {
  proved require candidate < @size and backward.limit() == @limit()

  dot(@forward.listed[candidate], backward.listed[candidate])
}

pub fn Column.chances(self, previous: Column, backward: Weights) -> Chances {
  proved require backward.limit() == @limit()

  var total = @forward.elsewhere * backward.elsewhere
  for i in 0..@size { total += @weight_of(i, backward) }
  per_weight = @coverage / total
  far = previous.listed_chance() * @stray * @scale
  astray = previous.forward.elsewhere * @stay_astray * @scale
  Chances {
    per_weight,
    near: 1.0 - @coverage,
    far: far * backward.elsewhere * per_weight,
    astray: astray * backward.elsewhere * per_weight,
  }
}

// Whether the wire and the earlier readings agree so well that later ones needn't be asked.
pub inline fn Column.is_settled(self) -> Bool {
  @size == 1 and @candidates[0].wire_chance * @coverage - @forward.elsewhere >= settled_chance
}

pub fn Column.has(self, value: i32) -> Bool { @listed().any(candidate => candidate.value == value) }

// The likeliest candidate so far.
pub fn Column.leader(self) -> Anchor? { @likeliest((_, _) => true) }

// Where the next reading should be looked for: around the leader, and around its best rival at
// another level, which is what follows a jump that isn't yet believed.
pub fn Column.anchors(self, model: Model) -> (Anchor?, Anchor?) {
  leader = @leader() else return (none, none)
  rival = @likeliest((value, chance) => {
    step = Int(value) - leader.value
    model.is_jump(step) and chance > hopeless * model.peak(leader.trend, step, step)
  })

  (leader, rival)
}

// A value that has become plausible, though it's a jump away from the previous column's leader.
pub fn Column.new_level(self, model: Model, previous: Column) -> i32? {
  before = try previous.leader()
  @likeliest(
    (value, chance) => chance > plausible and model.is_jump(Int(value) - before.value)
  )?.value
}

inline fn Column.likeliest(self, is_eligible: fn(i32, F64) -> Bool) -> Anchor? {
  var best: Int? = none, best_chance = 0.0
  for i, candidate in @listed() {
    chance = total_of(@forward.listed[i])
    if chance > best_chance and is_eligible(candidate.value, chance) {
      (best, best_chance) = (i, chance)
    }
  }

  at = try best
  weights = @forward.listed[at]
  var trend = 0
  for t in 1..trend_count {
    if weights[t] > weights[trend] { trend = t }
  }

  Anchor { value: @candidates[at].value, trend: Trend.all[trend] }
}

inline fn Column.listed_chance(self) -> F64 {
  var total = 0.0
  for weights in @forward.listed[..@size] { total += total_of(weights) }
  total
}

pub inline fn Column.listed(self) -> [Candidate] { @candidates[..@size] }

// This adds in pairs, so that the additions don't wait for each other.
inline fn total_of(w: ByTrend) -> F64 {
  ((w[0] + w[4]) + (w[2] + w[6])) + ((w[1] + w[5]) + (w[3] + w[7]))
}

inline fn dot(a: ByTrend, b: ByTrend) -> F64 {
  var products = no_weight
  for t in 0..trend_count { products[t] = a[t] * b[t] }
  total_of(products)
}
