import ./steps { bucket_count }

fn values_of(span: Span, stride: Int) -> List<Int> {
  List.filled_by(Int(span.count), at => span.lowest + at * stride)
}

test "a span has every value on the stride that's within its bounds" (lowest: i16, width: u8) {
  stride = each(1, 3, 16)
  span = Span.of(stride, lowest, i32(lowest) + width)
  values = values_of(span, stride)
  expect values.last() == Int(span.highest) and values.has(span.value)
  expect span.highest <= i32(lowest) + width < span.highest + stride
}

test "each bucket has its share of the steps between two spans" (lowest: [i16; 2], width: [u8; 2]) {
  grid = each(Grid {}, Grid { stride: 5, on_share: 0.9, off_share: 0.025 })
  from = Span.of(grid.stride, lowest[0], i32(lowest[0]) + width[0])
  to = Span.of(grid.stride, lowest[1], i32(lowest[1]) + width[1])
  var shares = [0.0; bucket_count]
  each_bucket(grid, from, to, (bucket, share) => { shares[bucket] += share })
  for one in values_of(from, grid.stride) {
    for other in values_of(to, grid.stride) {
      (strides, share) = grid.round(other - one)
      shares[bucket_of(strides)] -= share / (F64(from.count) * F64(to.count))
    }
  }

  expect shares.all(error => error.abs() < 1.0e-9)
}

test "the shares add up to 1 for the widest spans" {
  whole = Span.of(1, 0, i32.max_value())
  var total = 0.0
  each_bucket(Grid {}, whole, each(whole, Span.only(5, 0.0)), (_, share) => { total += share })
  expect total.is_near(1.0, 1.0e-12)
}
