// Chooses a reading's candidates, the few values that are each worth their own place in the
// trellis.
//
// Some places always go to the values that the wire itself favors, so that a real jump is among the
// candidates. The others go to values that fit both the wire and a neighboring reading. The search
// also says how much it left out, so that a short list doesn't pass for a sure answer. For a
// weak reading, src/survey.stet goes on to make spans of that.

import ./evidence { Block, Evidence }
import ./format { Format }
import ./model { Model, Trend }
import ./reading { Reading }

// The wire, a value from an earlier search, a new level and the leader each need a place.
pub type CandidateLimit = u8 where it >= 4

// A block isn't opened if it scores less than this, relative to the best candidate.
const negligible = 1.0e-4

// A value isn't listed on the wire's word alone if its chance is less than this.
const least_wire_chance = 1.0e-3

// The search around an anchor gives up after this many descents that find nothing, and any other
// search after one.
const misses_per_anchor = 4
const max_misses = 4 * misses_per_anchor + 3

// Spans serve a weak reading better than more candidates would, and each candidate can cut one.
const most_for_weak = 32

pub data Candidate { value: i32 = 0, wire_chance: F64 = 0.0 }

// A likely value of a neighboring reading, to search around.
pub data Anchor { value: i32, trend: Trend, is_later: Bool = false }

// Where a search looks, besides where the wire points.
pub data Plan {
  // The main anchor. It gets the places that the wire and the others leave.
  leader: Anchor?,
  others: [Anchor?; 2] = [none, none],
  // This value is listed whatever the anchors are.
  best_so_far: i32? = none,
}

// The values that are neither candidates nor in a span.
pub data Unlisted {
  // Their chance on the wire's word alone.
  wire_chance: F64 = 0.0,
  // Their total score, split by whether they're close to where the cell was. A search gives upper
  // bounds for steps from the leader, and a survey gives estimates for the whole previous column.
  near: F64 = 0.0,
  far: F64 = 0.0,
}

pub type Search {
  pub readonly evidence: Evidence,
  // The format's, which is too slow to work out for each block.
  uniform_chance: F64,
  // The block of all values, unless the reading was too clear to be weighed.
  pub readonly whole: Block? = none,
  // Between them, the candidates and the blocks in use hold every value once.
  candidates: List<Candidate>,
  candidate_count: Size = 0,
  blocks: List<Block>,
  block_count: Size = 0,
  // Each block's score, for the descents that are under way.
  scores: List<F64>,
}
  claim 4 <= @candidates.size and @candidate_count <= @candidates.size
  claim @block_count <= @blocks.size and @scores.size == @blocks.size
  claim @blocks.size == 1 + (@candidates.size + max_misses) * @format().data_bits
  claim every candidate in @candidates { @format().can_spell(candidate.value) }
  claim every block in @blocks { block.is_within(@format()) }
  claim if @whole is some(block) { block.is_within(@format()) }

pub fn Search.format(self) -> read Format { @evidence.format }

pub spec fn Search.max_candidates(self) -> Int { @candidates.size }

// A descent uses up to a block for each data bit. This many are left for descents that miss, once
// there are enough for all the candidates to come.
spec fn Search.spare_blocks(self) -> Int {
  @blocks.size - @block_count - (@max_candidates() - @candidate_count) * @format().data_bits
}

pub fn Search.new(format: Format, max_candidates: CandidateLimit) -> Search {
  claim result.format() == format and result.max_candidates() == max_candidates

  most_blocks = 1 + (Int(max_candidates) + max_misses) * format.data_bits
  Search {
    evidence: Evidence.new(format),
    uniform_chance: format.uniform_chance(),
    candidates: List.filled(max_candidates, Candidate {}),
    blocks: List.filled(most_blocks, Block {}),
    scores: List.filled(most_blocks, 0.0),
  }
}

pub inline fn Search.found(self) -> [Candidate] {
  claim result.size <= @max_candidates()
  claim every candidate in result { @format().can_spell(candidate.value) }

  @candidates[..@candidate_count]
}

// Lists at least one candidate, and no more than there's room for.
pub fn Search.run(edit self, model: Model, reading: Reading, plan: Plan) {
  require reading.size == @format().word_bits()
  claim (@format(), @max_candidates()) == old (@format(), @max_candidates())

  has_only_leader = plan.others is [none, none] and plan.best_so_far is none
  if has_only_leader and plan.leader is some(anchor) and @take_if_clear(model, reading, anchor) {
    return
  }

  @run_in_full(model, reading, plan)
}

// The same, with no shortcut for a clear reading.
pub fn Search.run_in_full(edit self, model: Model, reading: Reading, plan: Plan) {
  require reading.size == @format().word_bits()
  claim (@format(), @max_candidates()) == old (@format(), @max_candidates())

  is_capped = @candidates.size > most_for_weak and reading.is_weak()
  places = if is_capped { most_for_weak } else { @candidates.size }
  @blocks[0] = @evidence.weigh(reading)
  @whole = @blocks[0]
  @block_count = 1
  @candidate_count = 0

  _ = @descend(0.0, is_scored: false, block => block.chance)
  @add_by_wire(places / 4)
  if plan.best_so_far is some(value) { @add_again(model, value, plan.leader, places) }
  for at, other in plan.others {
    invariant @spare_blocks()
      >= (max_misses - 3 - (at + 1) * misses_per_anchor) * @format().data_bits

    anchor = other else continue
    @add_near(model, anchor, min(@candidate_count + places / 4, places - 1))
  }

  if plan.leader is some(anchor) { @add_near(model, anchor, places) }
  @add_by_wire(places)
}

// The wire's chance for the values in a block that aren't candidates.
pub fn Search.chance_left_in(self, block: Block) -> F64 {
  var chance = block.chance
  for found in @found() {
    if block.low <= found.value <= block.high() { chance -= found.wire_chance }
  }

  // If they're all candidates, only a rounding error is left.
  if chance > 1.0e-12 * block.chance { chance } else { 0.0 }
}

// The candidates and the blocks that were left out make a partition of the values.
pub inline fn Search.partition_size(self) -> Size {
  claim result <= @max_partition_size()

  @candidate_count + @block_count
}

pub fn Search.max_partition_size(self) -> Size { @candidates.size + @blocks.size }

// The candidates come first, each as a block of one value.
pub inline fn Search.partition_at(self, at: Size) -> Block {
  proved require at < @partition_size()
  claim result.is_within(@format())

  if at >= @candidate_count { return @blocks[at - @candidate_count] }
  Block { low: @candidates[at].value, chance: @candidates[at].wire_chance }
}

pub fn Search.unlisted(self, model: Model, leader: Anchor?) -> Unlisted {
  var unlisted = Unlisted {}
  for block in @blocks[..@block_count] { @add_unlisted(edit unlisted, model, leader, block) }
  unlisted
}

// Counts one block as left out. It's near the leader if a step into it may be as likely as a value
// picked at random.
pub inline fn Search.add_unlisted(
  self,
  edit unlisted: Unlisted,
  model: Model,
  leader: Anchor?,
  block: Block,
) {
  proved require block.high() < 1 << 31

  unlisted.wire_chance += block.chance
  anchor = leader else return
  peak = anchor.peak(model, block.low, block.high())
  is_near = peak >= @uniform_chance
  if is_near { unlisted.near += block.chance * peak } else { unlisted.far += block.chance * peak }
}

inline fn Anchor.peak(self, model: Model, low: Int, high: Int) -> F64 {
  // A step goes forward in time, so it leads to a later anchor, and away from an earlier one.
  least = if @is_later { @value - high } else { low - @value }
  model.peak(@trend, least, least + (high - low))
}

// Most readings pass parity, fit the anchor and leave no other value a chance, so they need no
// search. The other values then stay as one block, with only a bound on its chance.
fn Search.take_if_clear(edit self, model: Model, reading: Reading, anchor: Anchor) -> Bool {
  claim (@format(), @max_candidates()) == old (@format(), @max_candidates())

  (value, rest) = @evidence.glance(reading) else return false
  rest_score = rest.chance * anchor.peak(model, rest.low, rest.high())
  if rest_score >= negligible * anchor.peak(model, value, value) { return false }
  @candidates[0] = Candidate { value, wire_chance: 1.0 - rest.chance }
  @candidate_count = 1
  @whole = none
  @blocks[0] = rest
  @block_count = 1
  true
}

fn Search.add_by_wire(edit self, until: Int) {
  proved require until <= @max_candidates() and @spare_blocks() >= 0
  claim (@format(), @max_candidates()) == old (@format(), @max_candidates())
  claim @candidate_count <= max(until, old @candidate_count)
  claim @spare_blocks() >= (old self).spare_blocks() - @format().data_bits

  var is_scored = false
  while @candidate_count < until {
    invariant @spare_blocks() >= (old self).spare_blocks()

    if @descend(least_wire_chance, is_scored, block => block.chance) is not :added(_) { return }
    is_scored = true
  }
}

// Lists a value from an earlier search. Alone at its level it would look surer than it is, so the
// values close to it are searched too, unless they'll be searched for the leader.
fn Search.add_again(edit self, model: Model, value: i32, leader: Anchor?, places: Size) {
  proved require @candidate_count < places <= @max_candidates()
  proved require @spare_blocks() >= (1 + misses_per_anchor) * @format().data_bits
  claim (@format(), @max_candidates()) == old (@format(), @max_candidates())
  claim @spare_blocks() >= (old self).spare_blocks() - (1 + misses_per_anchor) * @format().data_bits

  _ = @descend(1.0, is_scored: false, block => if block.low <= value <= block.high() {
    1.0
  } else {
    0.0
  })

  if leader is some(anchor) and not model.is_jump(Int(value) - anchor.value) { return }
  @add_near(
    model,
    Anchor { value, trend: :unknown },
    min(@candidate_count + places / 4, places - 2),
  )
}

fn Search.add_near(edit self, model: Model, anchor: Anchor, until: Int) {
  proved require until <= @max_candidates()
    and @spare_blocks() >= misses_per_anchor * @format().data_bits
  claim (@format(), @max_candidates()) == old (@format(), @max_candidates())
  claim @candidate_count <= max(until, old @candidate_count)
  claim @spare_blocks() >= (old self).spare_blocks() - misses_per_anchor * @format().data_bits

  var best = 0.0, misses = 0, is_scored = false
  for found in @found() {
    best = max(best, found.wire_chance * anchor.peak(model, found.value, found.value))
  }

  while @candidate_count < until and misses < misses_per_anchor {
    invariant @spare_blocks() >= (old self).spare_blocks() - misses * @format().data_bits

    outcome = @descend(
      best * negligible,
      is_scored,
      block => block.chance * anchor.peak(model, block.low, block.high()),
    )
    is_scored = true
    match outcome {
      :added(score) => best = max(best, score)
      :missed => misses += 1
      :exhausted => return
    }
  }
}

type Descent = added(F64) | missed | exhausted

// Opens the block with the best score, and then its better half at each level, down to one value.
// That becomes a candidate, unless the score falls below `floor` on the way. `is_scored` says
// that the last descent had the same `score_of`.
inline fn Search.descend(
  edit self,
  floor: F64,
  is_scored: Bool,
  score_of: fn(Block) -> F64,
) -> Descent {
  proved require @candidate_count < @max_candidates() and @spare_blocks() >= 0
  claim (@format(), @max_candidates()) == old (@format(), @max_candidates())
  claim @candidate_count == old @candidate_count + Int(result is :added(_))
  claim @block_count <= old @block_count + @format().data_bits

  if not is_scored {
    for at, block in @blocks[..@block_count] { @scores[at] = score_of(block) }
  }

  var best = 0, score = -1.0
  for at, block_score in @scores[..@block_count] {
    if block_score > score { (best, score) = (at, block_score) }
  }

  if @block_count == 0 or score < floor { return :exhausted }
  var block = @blocks[best]
  while block.level > 0 and score >= floor {
    invariant old @block_count
      <= @block_count
      <= old @block_count + @format().data_bits - block.level

    (kept, flipped) = @evidence.split(block)
    (kept_score, flipped_score) = (score_of(kept), score_of(flipped))
    if kept_score >= flipped_score {
      (block, score) = (kept, kept_score)
      @blocks[@block_count] = flipped
      @scores[@block_count] = flipped_score
    } else {
      (block, score) = (flipped, flipped_score)
      @blocks[@block_count] = kept
      @scores[@block_count] = kept_score
    }

    @block_count += 1
  }

  if score < floor {
    @blocks[best] = block
    @scores[best] = score
    return :missed
  }

  @block_count -= 1
  @blocks[best] = @blocks[@block_count]
  @scores[best] = @scores[@block_count]
  @candidates[@candidate_count] = Candidate { value: block.low, wire_chance: block.chance }
  @candidate_count += 1
  :added(score)
}
