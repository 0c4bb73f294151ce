// Finds where the rest of a weak reading's chance lies, when its candidates can't hold it all.
//
// If that chance were dropped, the next reading would start from the candidates alone, and a run of
// weak readings would never spread out as it should. So it's cut into spans, which are finest where
// the most chance is, and the trellis follows those too.

import ./column { Column }
import ./evidence { Block }
import ./format { Format }
import ./grid { Grid }
import ./model { Model, Trend }
import ./search { Candidate, CandidateLimit, Search, Unlisted }
import ./span { Span, most_spans }

// The share of the chance that one reading may drop on nearby values, and leave "elsewhere".
const most_dropped = 1.0e-3
const most_elsewhere = 0.05

// With this chance, one value can stand for its column in judging what the next one dropped.
const leading_chance = 0.9

// A piece is split if it may have more than this share of the chance.
const worth_splitting = 3.0e-3

// The most pieces that get spans. The rest of the room is for those that a candidate cuts in two.
const most_worthy = 32

// This is enough to get down to single values in the widest word, and then to make all the spans.
const most_splits = 96

// A step is taken to start only from spans with at least this chance.
const least_origin_chance = 1.0e-7

// Where a step may start from.
data Origin {
  span: Span = Span.only(0, 0.0),
  trend: Trend = :unknown,
  chance: F64 = 0.0,
  most_per_value: F64 = 0.0,
}

// A block's values, less any that are candidates.
data Piece {
  block: Block = Block {},
  // Those on the grid, and the wire's chance for the others.
  span: Span = Span.only(0, 0.0),
  off_grid: F64 = 0.0,
  // About the greatest chance that the previous column gives to one of them.
  density: F64 = 0.0,
  // About the greatest share of the column's chance that the span can have.
  score: F64 = 0.0,
}

// What all of one reading's pieces are weighed by.
data Scales {
  // The chance of each value by way of "elsewhere".
  astray: F64,
  // What turns a weight into a share of the column's chance.
  per_weight: F64,
  // A value on the grid, and the wire's chance for the low bits that all such values share.
  on_grid: i32,
  low_chance: F64,
}

// It keeps nothing from one reading to the next, and is only room to work in.
pub type Survey {
  pub readonly format: Format,
  origins: List<Origin>,
  origin_count: Size = 0,
  pieces: List<Piece>,
  spans: List<Span>,
  span_count: Size = 0,
}
  claim @origin_count <= @origins.size
  claim @pieces.size == 1 + most_splits and @spans.size == most_spans and @span_count <= most_spans
  claim every piece in @pieces { piece.block.is_within(@format) and piece.span.fits(@format) }
  claim every span in @spans { span.fits(@format) }

pub spec fn Survey.max_candidates(self) -> Int { @origins.size - most_spans }

pub fn Survey.new(format: Format, max_candidates: CandidateLimit) -> Survey {
  claim result.format == format and result.max_candidates() == max_candidates

  Survey {
    format,
    origins: List.filled(Int(max_candidates) + most_spans, Origin {}),
    pieces: List.filled(1 + most_splits, Piece {}),
    spans: List.filled(most_spans, Span.only(0, 0.0)),
  }
}

// Whether a column that was made from the candidates alone may need spans too.
pub inline fn is_needed(previous: Column, draft: Column) -> Bool {
  previous.span_chance() > most_dropped
    or (draft.weak_run.has_begun()
      and (previous.weak_run.is_long() or may_drop_much(previous, draft)))
}

// A column's coverage supposes that every step starts from the previous column's leader.
fn may_drop_much(previous: Column, draft: Column) -> Bool {
  draft.coverage < 1.0 - most_dropped
    or draft.elsewhere() > most_elsewhere
    or not (previous.leader() is some(leader) and previous.covers(leader.value, leading_chance))
}

// Finds the spans that such a draft needs, among the `whole` block of values that its search
// weighed. Returns what's still left out.
pub fn Survey.run(
  edit self,
  model: Model,
  search: Search,
  whole: Block,
  previous: Column,
  draft: Column,
) -> Unlisted {
  proved require search.format() == @format and whole.is_within(@format)
  proved require previous.max_candidates() == @max_candidates()
  claim (@format, @max_candidates()) == old (@format, @max_candidates())

  worth_a_span = previous.weak_run.share_of(most_dropped)
  @find_origins(previous)
  scales = scales_for(model.grid, search, previous, draft)
  piece_count = @cut_up(model, search, scales, whole, worth_a_span)
  @choose_spans(model.grid, search, piece_count, worth_a_span)
}

pub inline fn Survey.found(self) -> [Span] {
  claim result.size <= most_spans and every span in result { span.fits(@format) }

  @spans[..@span_count]
}

fn Survey.find_origins(edit self, previous: Column) {
  proved require previous.max_candidates() == @max_candidates()
  claim (@format, @max_candidates()) == old (@format, @max_candidates())

  @origin_count = 0
  for at, span in previous.listed() {
    chance = previous.chance_of(at)
    if chance < least_origin_chance { continue }
    trend = previous.anchor_at(at).trend
    @origins[@origin_count] = Origin { span, trend, chance, most_per_value: 1.0 / F64(span.count) }
    @origin_count += 1
  }
}

fn scales_for(grid: Grid, search: Search, previous: Column, draft: Column) -> Scales {
  low_bits = grid.stride.trailing_zeros()
  leader = draft.leader()?.value else grid.origin
  for_leader = search.evidence.chance_of_low_bits(leader, low_bits)
  for_log = search.evidence.chance_of_low_bits(grid.origin, low_bits)

  // With no earlier reading to go by, the leader may be off the grid by mere chance.
  is_by_log = previous.elsewhere() > 0.5 and for_log > for_leader * grid.odds_of(leader)
  Scales {
    astray: previous.elsewhere() * search.format().uniform_chance(),
    per_weight: draft.scale,
    on_grid: if is_by_log { grid.origin } else { leader },
    low_chance: if is_by_log { for_log } else { for_leader },
  }
}

// Keeps halving the piece with the best score, and returns how many there are.
fn Survey.cut_up(
  edit self,
  model: Model,
  search: Search,
  scales: Scales,
  whole: Block,
  worth_a_span: F64,
) -> Size {
  proved require search.format() == @format and whole.is_within(@format)
  claim (@format, @max_candidates()) == old (@format, @max_candidates()) and result <= @pieces.size

  @pieces[0] = @piece_of(model, search, scales, whole)
  for count in 1..@pieces.size {
    var best = 0, best_score = 0.0, worthy = 0
    for at, piece in @pieces[..count] {
      worthy += Int(piece.score > worth_a_span)
      if piece.span.count > 1 and piece.score > best_score {
        (best, best_score) = (at, piece.score)
      }
    }

    // A split makes at most one more piece that's worth a span, so there's room for them all.
    block = @pieces[best].block
    if worthy >= most_worthy or best_score <= worth_splitting or block.level == 0 { return count }
    (kept, flipped) = search.evidence.split(block)
    @pieces[best] = @piece_of(model, search, scales, kept)
    @pieces[count] = @piece_of(model, search, scales, flipped)
  }

  @pieces.size
}

// Makes spans of the pieces that are worth it, and returns what's still left out.
fn Survey.choose_spans(
  edit self,
  grid: Grid,
  search: Search,
  piece_count: Size,
  worth_a_span: F64,
) -> Unlisted {
  proved require piece_count <= @pieces.size
  claim (@format, @max_candidates()) == old (@format, @max_candidates())

  var unlisted = Unlisted {}
  @span_count = 0
  for at in 0..piece_count {
    piece = @pieces[at]
    is_added = piece.score > worth_a_span and @add_around(grid, search.found(), piece.span)
    left_out = if is_added { 0.0 } else { piece.span.wire_chance }
    unlisted.wire_chance += left_out + piece.off_grid
    score = piece.density * (left_out + grid.off_share * piece.off_grid)
    is_near = piece.density >= @format.uniform_chance()
    if is_near { unlisted.near += score } else { unlisted.far += score }
  }

  unlisted
}

// Adds the parts of a span that lie between the candidates, so that no value is followed twice.
// Returns false, and adds none, if there's no room for them.
fn Survey.add_around(edit self, grid: Grid, found: [Candidate], span: Span) -> Bool {
  proved require span.fits(@format)
  claim (@format, @max_candidates()) == old (@format, @max_candidates())

  first = @span_count
  var lowest = Int(span.lowest), values = 0.0
  while lowest <= span.highest {
    decreases span.highest - lowest

    var end = Int(span.highest) + 1
    for one in found {
      invariant lowest <= end <= span.highest + 1

      if lowest <= one.value < end and (one.value - lowest) % grid.stride == 0 { end = one.value }
    }

    if end > lowest {
      if @span_count == most_spans {
        @span_count = first
        return false
      }

      @spans[@span_count] = Span.of(grid.stride, i32(lowest), i32(end - 1))
      values += F64(@spans[@span_count].count)
      @span_count += 1
    }

    lowest = end + grid.stride
  }

  for edit part in @spans[first..@span_count] {
    part.wire_chance = span.wire_chance * F64(part.count) / values
  }

  true
}

fn Survey.piece_of(self, model: Model, search: Search, scales: Scales, block: Block) -> Piece {
  proved require block.is_within(search.format())
  claim identical(result.block, block) and result.span.fits(search.format())

  rest = search.chance_left_in(block)
  span = span_in(model.grid, search, scales, block, rest)
  var density = 0.0
  for origin in @origins[..@origin_count] {
    (least, most) = (Int(span.lowest) - origin.span.highest, Int(span.highest) - origin.span.lowest)
    peak = model.peak(origin.trend, least, most)
    density += origin.chance
      * (if peak < origin.most_per_value { peak } else { origin.most_per_value })
  }

  score = (density + scales.astray) * span.wire_chance * scales.per_weight
  Piece { block, span, off_grid: max(rest - span.wire_chance, 0.0), density, score }
}

// A block's values that are on the grid. `rest` is the chance of all that aren't candidates.
fn span_in(grid: Grid, search: Search, scales: Scales, block: Block, rest: F64) -> Span {
  proved require block.is_within(search.format())
  claim result.fits(search.format())

  stride = grid.stride
  lowest = block.low + (Int(scales.on_grid) - block.low).floor_mod(stride)
  if lowest > block.high() { return Span.only(block.low, 0.0) }
  span = Span.of(stride, i32(lowest), i32(block.high()))
  if span.count == 1 {
    return Span.only(span.value, search.chance_left_in(search.evidence.narrow(block, span.value)))
  }

  // Only the wire's word on the low bits is heeded, and the rest of the chance is shared evenly.
  alike = F64(1 << block.level) / F64(1 << stride.trailing_zeros())
  Span { ..span, wire_chance: rest * scales.low_chance * F64(span.count) / alike }
}
