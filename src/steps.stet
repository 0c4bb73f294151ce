// A step is the change from one reading to the next. Steps are sorted into buckets, so that one
// small table covers sensors of any resolution: each size below 16 has a bucket for each direction,
// and each doubling after that has four.

// Buckets are numbered from the largest fall to the largest rise.
pub type Bucket = Int where 0 <= it < bucket_count

pub type Step = Int where -(1 << 32) < it < 1 << 32

pub const bucket_count = 255

// The bucket of a step of 0.
pub const still = 127

pub inline fn bucket_of(step: Step) -> Bucket {
  still + rank_of(u32(step.abs())) * ((step >> 63) | 1)
}

// How many buckets from `still` a step of this size is.
inline fn rank_of(size: u32) -> Int {
  claim 0 <= result <= still

  shift = (size | 16).bit_width() - 3

  // Below 16 the size is the smaller. This avoids branches, as the steps are hard to predict.
  min(Int(size), 4 * shift + 4 + Int(size >> shift))
}

pub proof fn buckets_are_in_order(low: Step, high: Step) {
  claim if low <= high { bucket_of(low) <= bucket_of(high) }

  ranks_are_in_order(u32(low.abs()), u32(high.abs()))
  ranks_are_in_order(u32(high.abs()), u32(low.abs()))
}

proof fn ranks_are_in_order(low: u32, high: u32) {
  claim if low <= high { rank_of(low) <= rank_of(high) } by bits
}

// The bucket's steps have sizes from the first number up to, but not including, the second.
pub fn sizes_in(bucket: Bucket) -> (Int, Int) {
  rank = (bucket - still).abs()
  (smallest_of_rank(rank), smallest_of_rank(rank + 1))
}

fn smallest_of_rank(rank: Size) -> Int {
  require rank <= still + 1
  claim rank <= result <= 1 << 32

  if rank < 16 { rank } else { (4 + rank % 4) << (rank / 4 - 2) }
}
