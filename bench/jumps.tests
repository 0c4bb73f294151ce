// Small samples of MEASUREMENTS.md's rates. Each range is about three standard deviations either
// way.

test "on 24 data bits, 1 or 2 large rises in 100 begin with a misleading result" {
  set_time_limit(120s)
  trial = Trial { data_bits: 24, heights: :large_rise, jumps: 1000 }
  expect 3 <= trial.misleading(delay: 4, is_learned: false) <= 24
  expect 6 <= trial.misleading(delay: 4, is_learned: true) <= 32
}

test "with no delay, so do 2 or 3 in 10 whose height is a large power of two" {
  set_time_limit(120s)
  trial = Trial { data_bits: 24, heights: :exactly(1 << 21), jumps: 300 }
  expect 41 <= trial.misleading(delay: 0, is_learned: false) <= 84
  expect 65 <= trial.misleading(delay: 0, is_learned: true) <= 113
}

test "a drawn jump stays in range, and has a height of its kind" {
  top = 4095
  (heights, least, most) = each(
    (Heights.any_height, 1, top),
    (Heights.up_to(255), 1, 255),
    (Heights.exactly(2048), 2048, 2048),
    (Heights.large_rise, 32, top / 3),
  )

  var rng = random.new(1)
  for _ in 0..1000 {
    (before, after) = heights.draw(edit rng, top)
    expect 0 <= before <= top and 0 <= after <= top
    expect least <= (after - before).abs() <= most
  }
}

test "a recording's first result misleads about 5 times in 1,000, and hardly ever with no delay" {
  set_time_limit(120s)
  trial = Trial { data_bits: 24, heights: :any_height, jumps: 3000, at: 0 }
  expect 4 <= trial.misleading(delay: 4, is_learned: false) <= 28
  expect trial.misleading(delay: 0, is_learned: false) == 0
}
