test "the buckets cover every size once" {
  var next = 0
  for bucket in still..bucket_count {
    (low, high) = sizes_in(bucket)
    expect low == next and low < high
    for size in [low, high - 1] {
      expect bucket_of(size) == bucket and bucket_of(-size) == 2 * still - bucket
    }

    next = high
  }

  expect next == 1 << 32
}
