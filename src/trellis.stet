// The forward-and-backward search over the last few readings, also known as fixed-lag smoothing.
// Each reading is stepped forward as it comes, and each estimate steps back from the newest one.

import ./bearings { Bearings }
import ./column { Column, Listing, Weights }
import ./filler { Filler }
import ./format { Format }
import ./model { Model }
import ./range { Range }
import ./reading { Reading }
import ./search { Anchor, Candidate, CandidateLimit, Plan }
import ./spread { Spread }
import ./verdict { Estimate }
import ./vote { Vote }

// A vote among more readings would be slow to notice a jump.
const most_voters = 5

// The greatest F64 that's less than 1.
const all_but_certain = 0.9999999999999999

// What a column was made from.
type Source = before_start | known(i32) | noisy(Reading)

spec fn Source.fits(self, format: Format) -> Bool {
  match self {
    :before_start => true
    :known(value) => format.can_spell(value)
    :noisy(reading) => reading.size == format.word_bits()
  }
}

inline fn Source.is_lost(self) -> Bool { self is :noisy(reading) and reading.is_lost() }

// What a look back brings to a reading: a later level to search around, and the value that was best
// until now. That stays listed, or each look back would undo the one before it.
data Hindsight { level: i32, best_so_far: i32 }

pub type Trellis {
  pub readonly model: Frozen<Model>,
  pub readonly delay: u8,
  filler: Filler,
  bearings: Bearings = Bearings.new(),
  // Three rings that have the readings in the window, and the one before them.
  columns: List<Column>,
  sources: List<Source>,
  hindsights: List<Hindsight?>,
  newest: Size = 0,
  // The backward weights of the column that a pass has reached, and of the one after it.
  backward: Weights,
  later: Weights,
}
  claim @delay < @window() <= 256 and @sources.size == @columns.size and @newest < @columns.size
  claim @hindsights.size == @columns.size
  claim @backward.max_candidates() == @filler.max_candidates()
    and @later.max_candidates() == @filler.max_candidates()
  claim every column in @columns {
    column.max_candidates() == @filler.max_candidates() and column.fits(@format())
  }
  claim every source in @sources { source.fits(@format()) }

pub fn Trellis.format(self) -> read Format { @filler.format() }

pub spec fn Trellis.max_candidates(self) -> Int { @filler.max_candidates() }

// How many readings can be searched again. It covers the delay, and a vote however short that is.
fn Trellis.window(self) -> Int { @columns.size - 1 }

pub fn Trellis.new(
  format: Format,
  take model: Frozen<Model>,
  delay: u8,
  max_candidates: CandidateLimit,
) -> Trellis {
  claim never panics
  claim terminates
  claim result.format() == format and result.delay == delay and identical(result.model, model)
  claim result.max_candidates() == max_candidates

  window = max(Int(delay) + 1, most_voters)
  Trellis {
    model,
    delay,
    filler: Filler.new(format, max_candidates),
    columns: List.filled(window + 1, Column.new(format, max_candidates)),
    sources: List.filled(window + 1, Source.before_start),
    hindsights: List.filled(window + 1, none),
    backward: Weights.new(max_candidates),
    later: Weights.new(max_candidates),
  }
}

// Adds a reading whose value is beyond question.
pub fn Trellis.add_known(edit self, value: i32) {
  proved require @format().can_spell(value)
  claim (@format(), @delay, @max_candidates()) == old (@format(), @delay, @max_candidates())

  @add(:known(value))
}

// Adds a reading that may be damaged.
pub fn Trellis.add_noisy(edit self, reading: Reading) {
  proved require reading.size == @format().word_bits()
  claim (@format(), @delay, @max_candidates()) == old (@format(), @delay, @max_candidates())

  @add(:noisy(reading))
}

fn Trellis.add(edit self, source: Source) {
  proved require source is not :before_start and source.fits(@format())
  claim (@format(), @delay, @max_candidates()) == old (@format(), @delay, @max_candidates())

  @newest = @position(@columns.size - 1)
  @sources[@newest] = source
  @fill_column(0, none)

  // A lost reading is no reason to think again about the earlier ones.
  if source.is_lost() { return }
  match source {
    :noisy(reading) => @bearings.add(@filler.format(), @model, reading, @columns[@newest])
    else => @bearings = Bearings.new()
  }

  // The first reading had no neighbor to be searched around until now.
  is_second = @sources[@position(2)] is :before_start
  if is_second and @is_open(1) and @column(0).leader() is some(leader) {
    @look_back(leader.value, max_age: 1)
  }

  // Where a jump began only matters to the results that aren't out yet.
  if @delay > 0 and @is_open(1) and @column(0).new_level(@model, @column(1)) is some(level) {
    @look_back(level, max_age: @delay)
  }

  if @is_open(1) and @overlooked_level() is some(level) {
    @look_back(level, max_age: @window() - 1)
  }
}

// The level that the last few readings vote for, if it's a jump away from the one being followed.
// When every word is damaged, the true level may not be among any one reading's candidates.
fn Trellis.overlooked_level(self) -> i32? {
  var voters = 0
  while voters < most_voters and @is_open(voters) { voters += 1 }
  if voters < 2 { return none }

  // A trellis that's adrift goes by its longer vote.
  level = try (@bearings.level(@format()) else @voted_level(voters))
  leader = try @column(0).leader()
  if not @model.is_jump(Int(level) - leader.value) { return none }
  for age in 0..voters {
    if not @column(age).has(level) { return level }
  }

  none
}

// The value that a vote among the newest readings spells. There's none if the newest has spans,
// since they have the chance of any level already, and a vote among weak readings is mostly noise.
fn Trellis.voted_level(self, voters: Size) -> i32? {
  proved require voters <= @window()

  if @column(0).has_spans() { return none }
  var vote = Vote.new()
  for age in reverse 0..voters {
    if @sources[@position(age)] is :noisy(reading) { vote.add(reading) }
  }

  @format().value_of(vote.word())
}

// Searches the open readings again, around a level that only later readings have shown. After a
// jump in a burst of noise, they'd otherwise all keep to the old level.
fn Trellis.look_back(edit self, level: i32, max_age: Size) {
  proved require @has_reading(0) and @has_reading(1)
  claim (@format(), @delay, @max_candidates()) == old (@format(), @delay, @max_candidates())

  var oldest = 1
  while oldest < max_age and @is_open(oldest + 1) {
    invariant every age in 0..=oldest { @has_reading(age) }
    decreases @columns.size - oldest

    oldest += 1
  }

  var best_by_age = [i32(0); 256]
  @start_backward(0)
  for age in 0..=oldest {
    if age > 0 { @step_backward(age) }
    best_by_age[age] = @column(age).estimate(@backward, spelled: 0).value
  }

  for age in reverse 0..=oldest {
    prove (old self).has_reading(age)
    @fill_column(age, Hindsight { level, best_so_far: best_by_age[age] })
  }
}

// Whether there's a reading of this age that is in the window and still in question.
inline fn Trellis.is_open(self, age: Size) -> Bool {
  age < @window() and @sources[@position(age)] is :noisy(_) and not @column(age).is_settled()
}

// Whether there's a reading of this age that is in the window.
spec fn Trellis.has_reading(self, age: Size) -> Bool {
  age < @window() and @sources[@position(age)] is not :before_start
}

fn Trellis.fill_column(edit self, age: Size, hindsight: Hindsight?) {
  proved require @has_reading(age)
  claim (@format(), @delay, @max_candidates()) == old (@format(), @delay, @max_candidates())

  at = @position(age)
  @hindsights[at] = hindsight
  @columns.edit_two(at, @position(age + 1), (edit column, edit previous) => {
    match @sources[at] {
      :before_start => never
      :known(value) => {
        candidates = [Candidate { value, wire_chance: 1.0 }]
        column.step_forward(@model, previous, Listing { candidates })
      }
      :noisy(reading) => {
        plan = plan_after(@model, previous, hindsight)
        @filler.fill(@model, reading, plan, previous, edit column)
      }
    }
  })
}

inline fn plan_after(model: Model, previous: Column, hindsight: Hindsight?) -> Plan {
  (leader, rival) = previous.anchors(model)
  later = hindsight.map(seen => Anchor { value: seen.level, trend: :unknown, is_later: true })
  Plan { leader, others: [later, rival], best_so_far: hindsight?.best_so_far }
}

// The best value for the reading that has `age` readings after it, which is at most the delay.
// `spelled` is the value that its bits spell.
pub fn Trellis.estimate(edit self, age: Size, spelled: i32) -> Estimate {
  proved require age <= @delay
  claim @format().can_spell(result.value) and result.certainty != 1.0
  claim (@format(), @delay, @max_candidates()) == old (@format(), @delay, @max_candidates())

  start = @newest_that_matters(age)
  @start_backward(start)
  for at in start + 1..=age { @step_backward(at) }
  estimate = @column(age).estimate(@backward, spelled)

  // The other values always have some chance, even where rounding has lost it.
  if estimate.certainty == 1.0 {
    Estimate { ..estimate, certainty: all_but_certain }
  } else {
    estimate
  }
}

// The narrowest range around `core` that has this chance of holding the same reading's value. Call
// it right after `estimate`, since it goes by that call's backward pass.
pub fn Trellis.range(self, age: Size, core: Range, certain: F64, edit spread: Spread) -> Range {
  proved require age <= @delay
    and (spread.format(), spread.max_candidates()) == (@format(), @max_candidates())
  proved require @format().can_spell(core.lowest) and @format().can_spell(core.highest)
  claim (spread.format(), spread.max_candidates()) == (@format(), @max_candidates())
  claim result.surrounds(core, @format())

  at = @position(age)
  :noisy(reading) = @sources[at] else return core
  (column, previous) = (@column(age), @column(age + 1))
  allowed = if column.weak_run.has_begun() { @bearings.allowed(@format()) } else { none }
  least = core.joined(allowed else core)
  chances = column.chances(previous, @backward)
  if spread.narrowest_by_candidates(column, @backward, chances, least, certain) is some(range) {
    return range
  }

  // Whenever a column is filled again, so are all the later ones. So this is the plan that it had.
  plan = plan_after(@model, previous, @hindsights[at])
  spread.weigh(@model, reading, plan, column, @backward, chances)
  spread.narrowest(column, @backward, chances, least, certain)
}

inline fn Trellis.start_backward(edit self, age: Size) {
  proved require age < @window()

  @columns[@position(age)].start_backward(edit @backward)
}

// Moves the backward pass on to the column of this age, from the one after it.
inline fn Trellis.step_backward(edit self, age: Size) {
  proved require 1 <= age < @window()

  swap(edit @backward, edit @later)
  next = @columns[@position(age - 1)]
  @columns[@position(age)].step_backward(@model, next, @later, edit @backward)
}

// The age at which a backward pass can start. A settled reading needs none, and two in a row fix
// both the value and the trend, so that nothing after them can matter. Nor do lost readings with
// nothing after them: a pass from there would favor whichever values they happen to list.
fn Trellis.newest_that_matters(self, age: Size) -> Size {
  proved require age <= @delay
  claim result <= age

  if @column(age).is_settled() { return age }
  for at in reverse 0..age - 1 {
    if @column(at).is_settled() and @column(at + 1).is_settled() { return at }
  }

  var newest = 0
  while newest < age and @sources[@position(newest)].is_lost() { newest += 1 }
  newest
}

// The column of the reading that has `age` readings after it.
pub inline fn Trellis.column(self, age: Size) -> read Column {
  proved require age <= @window()

  @columns[@position(age)]
}

inline fn Trellis.position(self, age: Size) -> Size {
  proved require age <= @columns.size

  if age <= @newest { @newest - age } else { @newest + @columns.size - age }
}
