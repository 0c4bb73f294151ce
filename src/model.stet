// How readings usually change: the chance of each step, given what the step before it was like.
//
// What a log shows is blended with some common sense, since a log of a healthy cell has none of the
// events that matter most. Any jump can happen, and a fast change may well go on or spring back.

import ./grid { Grid }
import ./steps { Bucket, Step, bucket_count, bucket_of, sizes_in, still }

// What the last step was like. A trend's `pace` is 0 for next to no change, 1 for a usual step, 2
// for up to `fast_range` times that, and 3 for anything more.
pub table Trend | direction: Int | pace: Int {
  plunging      | -1             | 3
  falling_fast  | -1             | 2
  falling       | -1             | 1
  steady        | 0              | 0
  rising        | 1              | 1
  rising_fast   | 1              | 2
  leaping       | 1              | 3
  unknown       | 0              | 0
}

pub const trend_count = 8

// A number for each trend, which the trellis works on as one vector.
pub type ByTrend = [F64; trend_count]

// The chance of each bucket. They add up to 1.
type Shares = List<F64> where it.size == bucket_count

// How many of a log's steps are in each bucket.
type Counts = [F64; bucket_count]

type UsualStep = Int where 1 <= it < 1 << 32

// Item [k][b] is the greatest chance in the 2^k buckets from b on.
type Peaks = [[F64; bucket_count]; 8]

const no_counts: Counts = [0.0; bucket_count]

const fast_range = 8

// This share of a log's steps counts as usual.
const usual_share = 0.95

// The chance of a jump that follows no pattern. It's spread evenly over the buckets.
const jump_chance = 0.001

// After a fast step, the chances that the next one goes on the same way, or springs back.
const go_on_chance = 0.4
const spring_back_chance = 0.15

// Common sense counts for as much as this many steps in a log.
const prior_steps = 8.0

pub type Model {
  internal readonly grid: Grid,
  // The chance of one particular number of strides in the bucket, after each trend.
  chances: [ByTrend; bucket_count],
  // For each trend, a sparse table of those chances.
  peaks: List<Peaks>,
  trends: [Trend; bucket_count],
  // Most steps are no larger than this many counts, which is at least 1.
  pub readonly usual_step: Int,
} where peaks.size == trend_count and 1 <= usual_step < 1 << 32

pub data NothingToLearn {}

pub NothingToLearn is Shown {
  fn text(self) -> Text { "learning needs a run of at least two readings" }
}

// Learns from runs of consecutive good readings, such as one for each cell of a reference log. They
// need the same counts per degree, and the same sample rate, as the readings to be decoded. Start a
// new run wherever a log has a gap.
pub fn Model.learn(runs: [List<i32>]) -> Frozen<Model> fails NothingToLearn {
  grid = Grid.learn(runs)
  var counts = no_counts
  for run in runs {
    for at in 1..run.size { counts[bucket_at(grid, run, at)] += 1.0 }
  }

  if counts.sum() == 0.0 { fail NothingToLearn {} }
  usual_step = usual_step_of(counts)
  trends = trends_of_buckets(usual_step)
  var counts_after = [no_counts; trend_count]
  for run in runs {
    for at in 2..run.size {
      counts_after[Int(trends[bucket_at(grid, run, at - 1)])][bucket_at(grid, run, at)] += 1.0
    }
  }

  build(grid, usual_step, counts, counts_after)
}

// Common sense alone, for when there's no log yet. Most steps should be within `usual_step` counts.
pub fn Model.untrained(usual_step: u32) -> Frozen<Model> {
  claim result.usual_step == max(usual_step, 1)

  build(Grid {}, max(Int(usual_step), 1), no_counts, [no_counts; trend_count])
}

internal inline fn Model.chances_of(self, bucket: Bucket) -> read ByTrend { @chances[bucket] }

internal inline fn Model.trend_of(self, bucket: Bucket) -> Trend { @trends[bucket] }

// Whether a step leads to another level, which a search around the first would miss.
internal inline fn Model.is_jump(self, step: Step) -> Bool { step.abs() > 2 * @usual_step }

// The chance of the likeliest step from `low` to `high`.
internal inline fn Model.peak(self, after: Trend, low: Step, high: Step) -> F64 {
  proved require low <= high

  if @grid.stride == 1 { return @peak_in_strides(after, low, high) }
  @peak_on_grid(after, low, high)
}

fn Model.peak_on_grid(self, after: Trend, low: Step, high: Step) -> F64 {
  proved require low <= high

  off_grid = @grid.off_share * @peak_in_strides(after, @grid.round(low).0, @grid.round(high).0)
  (first, last) = (low.ceil_div(@grid.stride), high.floor_div(@grid.stride))
  if first > last { return off_grid }
  max(off_grid, @grid.on_share * @peak_in_strides(after, first, last))
}

inline fn Model.peak_in_strides(self, after: Trend, low: Step, high: Step) -> F64 {
  proved require low <= high

  proof steps.buckets_are_in_order(low, high)
  (first, last) = (bucket_of(low), bucket_of(high))
  k = u8(last - first + 1).bit_width() - 1
  peaks = @peaks[Int(after)][k]
  (left, right) = (peaks[first], peaks[last + 1 - (1 << k)])
  if left > right { left } else { right }  // Unlike `max`, this needs no test for NaN.
}

inline fn bucket_at(grid: Grid, run: [i32], at: Int) -> Bucket {
  bucket_of(grid.round(Int(run[at]) - run[at - 1]).0)
}

fn usual_step_of(counts: Counts) -> UsualStep {
  needed = usual_share * counts.sum()
  var rank = 1
  while rank < still and counts[still - rank..still + rank + 1].sum() < needed { rank += 1 }
  sizes_in(still + rank).1 - 1
}

fn trends_of_buckets(usual_step: UsualStep) -> [Trend; bucket_count] {
  var trends = [Trend.steady; bucket_count]
  for bucket, edit trend in trends {
    size = sizes_in(bucket).0
    pace = [usual_step / 4, usual_step, fast_range * usual_step].count(limit => size > limit)
    trend = Trend.all[Int(Trend.steady) + (bucket - still).sign() * pace]
  }

  trends
}

// The usual step and the counts are in strides.
fn build(
  grid: Grid,
  usual_step: UsualStep,
  counts: Counts,
  counts_after: [Counts; trend_count],
) -> Frozen<Model> {
  claim if grid.stride == 1 { result.usual_step == usual_step }

  overall = blend(counts, heavy_tailed(F64(usual_step)))
  var chances = [[0.0; trend_count]; bucket_count]
  for trend in Trend.all {
    shares = shares_after(trend, counts_after[Int(trend)], overall, usual_step)
    for bucket, share in shares {
      (low, high) = sizes_in(bucket)
      with_jumps = (1.0 - jump_chance) * share + jump_chance / F64(bucket_count)
      chances[bucket][Int(trend)] = with_jumps / F64(high - low)
    }
  }

  Frozen.of(Model {
    grid,
    chances,
    peaks: Trend.all.map(trend => peaks_after(trend, chances)),
    trends: trends_of_buckets(usual_step),
    // A bucket's largest number of strides can be more than any step.
    usual_step: Int(min(i128(usual_step) * grid.stride, (1 << 32) - 1)),
  })
}

// What to expect after a trend, given the log's examples of it.
fn shares_after(trend: Trend, counts: Counts, overall: Shares, usual_step: UsualStep) -> Shares {
  if trend.pace < 2 { return blend(counts, overall) }
  fast = heavy_tailed(F64(usual_step) * F64(fast_range).powi(trend.pace - 1))
  fast_chance = go_on_chance + spring_back_chance
  sequels = List.filled_by(bucket_count, bucket => {
    lean = F64((bucket - still).sign() * trend.direction) * (go_on_chance - spring_back_chance)
    (fast_chance + lean) * fast[bucket]
  })

  expected = List.filled_by(bucket_count, at => (1.0 - fast_chance) * overall[at] + sequels[at])
  learned = blend(counts, expected)

  // A healthy cell's fast steps are all noise, so however many of them a log has, they can't show
  // that a real rise would stop.
  raised = List.filled_by(bucket_count, at => max(learned[at], sequels[at]))
  total = raised.sum()
  raised.map(share => share / total)
}

// Steps in either direction, of which seven in eight are within `scale`.
fn heavy_tailed(scale: F64) -> Shares {
  List.filled_by(bucket_count, bucket => {
    (low, high) = sizes_in(bucket)
    both_ways = tail(low, scale) - tail(high, scale)
    if bucket == still { both_ways } else { both_ways / 2.0 }
  })
}

// The chance of a step of at least this size.
fn tail(size: Int, scale: F64) -> F64 {
  if size == 0 { return 1.0 }
  if Step.of(size) is none { return 0.0 }
  (scale / (scale + F64(size) - 0.5)).powi(3)
}

fn blend(counts: Counts, prior: Shares) -> Shares {
  total = counts.sum() + prior_steps
  List.filled_by(bucket_count, bucket => (counts[bucket] + prior_steps * prior[bucket]) / total)
}

fn peaks_after(trend: Trend, chances: [ByTrend; bucket_count]) -> Peaks {
  var peaks = [[0.0; bucket_count]; 8]
  for bucket, by_trend in chances { peaks[0][bucket] = by_trend[Int(trend)] }
  for k in 1..peaks.size {
    for bucket in 0..=bucket_count - (1 << k) {
      peaks[k][bucket] = max(peaks[k - 1][bucket], peaks[k - 1][bucket + (1 << (k - 1))])
    }
  }

  peaks
}
