// How one reading's chance is spread over all the values, including those that weren't listed.
//
// A column only keeps totals for what's in none of its candidates and spans. Few results need to
// know where those values lie, so the search is run again for them, here, where it can't disturb
// the trellis.

import ./column { Chances, Column, Weights }
import ./format { Format }
import ./model { Model }
import ./range as ranges { Portion, Range }
import ./reading { Reading }
import ./search { CandidateLimit, Plan, Search, Unlisted }
import ./span { most_spans }

// Its chances are given the readings on both sides.
pub type Spread {
  search: Search,
  // It has each value once, and all the chance but that of a column's spans.
  partition: List<Portion>,
  partition_size: Size = 0,
  // Room for single values, which a range is measured against where the partition won't do.
  points: List<Portion>,
  point_count: Size = 0,
}
  claim @partition_size <= @partition.size and @partition.size == @search.max_partition_size()
  claim @point_count <= @points.size and @points.size == 2 * (@partition.size + most_spans)
  claim every portion in @partition { portion.fits(@format()) }
  claim every point in @points { point.fits(@format()) }

pub fn Spread.format(self) -> read Format { @search.format() }

pub spec fn Spread.max_candidates(self) -> Int { @search.max_candidates() }

pub fn Spread.new(format: Format, max_candidates: CandidateLimit) -> Spread {
  claim result.format() == format and result.max_candidates() == max_candidates

  search = Search.new(format, max_candidates)
  (size, blank) = (search.max_partition_size(), Portion.only(0, 0.0))
  Spread {
    search,
    partition: List.filled(size, blank),
    points: List.filled(2 * (size + most_spans), blank),
  }
}

// The narrowest range, if it's the same whether the values that were left out lie inside it or
// outside. It usually is, and that saves a search.
pub fn Spread.narrowest_by_candidates(
  edit self,
  column: Column,
  backward: Weights,
  chances: Chances,
  core: Range,
  certain: F64,
) -> Range? {
  proved require column.max_candidates() == @max_candidates()
    and backward.max_candidates() == @max_candidates()
  proved require column.fits(@format())
  proved require @format().can_spell(core.lowest) and @format().can_spell(core.highest)
  claim (@format(), @max_candidates()) == old (@format(), @max_candidates())
  claim if result is some(range) { range.surrounds(core, @format()) }

  left_out = chances.near + chances.far + chances.astray
  if column.has_spans() or not (left_out < 1.0 - certain) { return none }
  for at, candidate in column.listed() {
    chance = chances.per_weight * column.weight_of(at, backward)
    @points[at] = Portion.only(candidate.value, chance)
  }

  @point_count = column.size
  range = @narrowest_by_points(core, certain)
  if range == @narrowest_by_points(core, certain - left_out) { range } else { none }
}

// Makes the partition for the column that this reading and plan led to.
pub fn Spread.weigh(
  edit self,
  model: Model,
  reading: Reading,
  plan: Plan,
  column: Column,
  backward: Weights,
  chances: Chances,
) {
  proved require reading.size == @format().word_bits()
  proved require column.max_candidates() == @max_candidates()
    and backward.max_candidates() == @max_candidates()
  claim (@format(), @max_candidates()) == old (@format(), @max_candidates())

  // This finds the column's candidates again, in order. If the column took the shortcut for a clear
  // reading, it goes on to find where the other values lie.
  @search.run_in_full(model, reading, plan)
  @partition_size = @search.partition_size()

  var all = Unlisted {}
  for at in column.candidate_count..@partition_size {
    @search.add_unlisted(edit all, model, plan.leader, @search.partition_at(at))
  }

  for at in 0..@partition_size {
    block = @search.partition_at(at)
    chance = if at < column.candidate_count {
      chances.per_weight * column.weight_of(at, backward)
    } else {
      var one = Unlisted {}
      @search.add_unlisted(edit one, model, plan.leader, block)
      by_wire = share(one.wire_chance, all.wire_chance)
      chances.near * (if all.near > 0.0 { one.near / all.near } else { by_wire })
        + chances.far * (if all.far > 0.0 { one.far / all.far } else { by_wire })
        + chances.astray * by_wire
    }

    @partition[at] = Portion { lowest: block.low, highest: i32(block.high()), chance }
  }
}

// The narrowest range that holds `core`, and has a chance of at least `certain`, for the column
// that has just been weighed.
pub fn Spread.narrowest(
  edit self,
  column: Column,
  backward: Weights,
  chances: Chances,
  core: Range,
  certain: F64,
) -> Range {
  proved require column.max_candidates() == @max_candidates()
    and backward.max_candidates() == @max_candidates()
  proved require column.fits(@format())
  proved require @format().can_spell(core.lowest) and @format().can_spell(core.highest)
  claim (@format(), @max_candidates()) == old (@format(), @max_candidates())
  claim result.surrounds(core, @format())

  if not column.has_spans() {
    return ranges.narrowest(@search.format(), edit @partition[..@partition_size], core, certain)
  }

  // Spans overlap the partition, so all the chance is moved to end points, as far out from the core
  // as it could be.
  count = @partition_size
  for at, portion in @partition[..count] {
    (@points[at], @points[count + at]) = ends_of(portion, core.lowest)
  }

  for index, span in column.listed()[column.candidate_count..] {
    chance = chances.per_weight * column.weight_of(column.candidate_count + index, backward)
    portion = Portion { lowest: span.lowest, highest: span.highest, chance }
    at = 2 * (count + index)
    (@points[at], @points[at + 1]) = ends_of(portion, core.lowest)
  }

  @point_count = 2 * (count + column.size - column.candidate_count)
  @narrowest_by_points(core, certain)
}

// Shares out a portion between its lowest and highest values, by how many are below `middle`.
inline fn ends_of(portion: Portion, middle: i32) -> (Portion, Portion) {
  Portion { lowest, highest, chance } = portion
  below = share(F64(Int(min(middle, highest)) - lowest), F64(Int(highest) - lowest))
  (Portion.only(lowest, below * chance), Portion.only(highest, (1.0 - below) * chance))
}

fn Spread.narrowest_by_points(edit self, core: Range, certain: F64) -> Range {
  proved require @format().can_spell(core.lowest) and @format().can_spell(core.highest)
  claim (@format(), @max_candidates()) == old (@format(), @max_candidates())
  claim result.surrounds(core, @format())

  ranges.narrowest(@search.format(), edit @points[..@point_count], core, certain)
}

inline fn share(part: F64, total: F64) -> F64 {
  if part > 0.0 { part / total } else { 0.0 }
}
