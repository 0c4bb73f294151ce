// How one reading's chance is spread over all the values, including those that weren't listed.
//
// A column only keeps totals for what its search left out. Few results need to know where those
// values lie, so the search is run again for them, here, where it can't disturb the trellis.

import ./column { Chances, Column, Weights }
import ./evidence { Block }
import ./format { Format }
import ./model { Model }
import ./range as ranges { Range }
import ./reading { Reading }
import ./search { CandidateLimit, Plan, Search, Unlisted }
import ./span { most_spans }

pub type Spread {
  search: Search,
  // Each has its chance given the readings on both sides.
  blocks: List<Block>,
  size: Size = 0,
}
  claim @size <= @blocks.size and @blocks.size == 2 * (@search.most_pieces() + most_spans)
  claim every block in @blocks { block.is_within(@format()) }

pub fn Spread.format(self) -> read Format { @search.format() }

pub spec fn Spread.limit(self) -> Int { @search.limit() }

pub fn Spread.new(format: Format, limit: CandidateLimit) -> Spread {
  claim result.format() == format and result.limit() == limit

  search = Search.new(format, limit)
  Spread { blocks: List.filled(2 * (search.most_pieces() + most_spans), Block {}), search }
}

// The narrowest range, if it's the same whether the values that were left out lie inside it or
// outside. It usually is, and that saves a search.
pub fn Spread.narrowest_by_candidates(
  edit self,
  column: Column,
  backward: Weights,
  chances: Chances,
  core: Range,
  certain: F64,
) -> Range? {
  proved require column.limit() == @limit() and backward.limit() == @limit()
  proved require column.fits(@format())
  proved require @format().can_spell(core.lowest) and @format().can_spell(core.highest)
  claim (@format(), @limit()) == old (@format(), @limit())
  claim if result is some(range) { range.surrounds(core, @format()) }

  left_out = chances.near + chances.far + chances.astray
  if column.has_spans() or not (left_out < 1.0 - certain) { return none }
  for at, candidate in column.listed() {
    chance = chances.per_weight * column.weight_of(at, backward)
    @blocks[at] = Block { low: candidate.value, chance }
  }

  @size = column.size
  range = @narrowest(core, certain)
  if range == @narrowest(core, certain - left_out) { range } else { none }
}

// Puts every value in a block, for the column that this reading and plan led to. That leaves out
// the chance of any spans besides its candidates.
pub fn Spread.weigh(
  edit self,
  model: Model,
  reading: Reading,
  plan: Plan,
  column: Column,
  backward: Weights,
  chances: Chances,
) {
  proved require reading.size == @format().word_bits()
  proved require column.limit() == @limit() and backward.limit() == @limit()
  claim (@format(), @limit()) == old (@format(), @limit()) and @has_room_for_spans()

  // This finds the column's candidates again, in order. If the column took the shortcut for a clear
  // reading, it goes on to find where the other values lie.
  @search.run_in_full(model, reading, plan)
  @size = @search.copy_pieces(edit @blocks[..@search.most_pieces()])

  var all = Unlisted {}
  for at in column.candidate_count..@size { all.add(@format(), model, plan.leader, @blocks[at]) }
  for at in 0..@size {
    @blocks[at].chance = if at < column.candidate_count {
      chances.per_weight * column.weight_of(at, backward)
    } else {
      var one = Unlisted {}
      one.add(@format(), model, plan.leader, @blocks[at])
      by_wire = share(one.wire_chance, all.wire_chance)
      chances.near * (if all.near > 0.0 { one.near / all.near } else { by_wire })
        + chances.far * (if all.far > 0.0 { one.far / all.far } else { by_wire })
        + chances.astray * by_wire
    }
  }
}

pub spec fn Spread.has_room_for_spans(self) -> Bool { @size <= @search.most_pieces() }

// Adds the chance of a column's spans, after `weigh`. They overlap the blocks, so all the chance is
// moved to single values, as far out from `middle` as it could be.
pub fn Spread.add_spans(
  edit self,
  column: Column,
  backward: Weights,
  chances: Chances,
  middle: i32,
) {
  proved require @has_room_for_spans() and column.fits(@format())
  proved require column.limit() == @limit() and backward.limit() == @limit()
  claim (@format(), @limit()) == old (@format(), @limit())

  count = @size
  for at in 0..count {
    block = @blocks[at]
    (@blocks[at], @blocks[count + at]) = ends_of(block.low, i32(block.high()), block.chance, middle)
  }

  for index, span in column.listed()[column.candidate_count..] {
    chance = chances.per_weight * column.weight_of(column.candidate_count + index, backward)
    at = 2 * (count + index)
    (@blocks[at], @blocks[at + 1]) = ends_of(span.lowest, span.highest, chance, middle)
  }

  @size = 2 * (count + column.size - column.candidate_count)
}

// Shares out a chance between the lowest and highest values, by how many are below `middle`.
inline fn ends_of(lowest: i32, highest: i32, chance: F64, middle: i32) -> (Block, Block) {
  below = share(F64(Int(min(middle, highest)) - lowest), F64(Int(highest) - lowest))
  (
    Block { low: lowest, chance: below * chance },
    Block { low: highest, chance: (1.0 - below) * chance },
  )
}

// The narrowest range that holds `core`, and has a chance of at least `certain`.
pub fn Spread.narrowest(edit self, core: Range, certain: F64) -> Range {
  proved require @format().can_spell(core.lowest) and @format().can_spell(core.highest)
  claim (@format(), @limit()) == old (@format(), @limit())
  claim result.surrounds(core, @format())

  ranges.narrowest(@search.format(), edit @blocks[..@size], core, certain)
}

inline fn share(part: F64, total: F64) -> F64 {
  if part > 0.0 { part / total } else { 0.0 }
}
