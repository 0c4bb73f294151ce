// A run that goes back and forth by each of these steps in turn.
fn moving_by(steps: [i32], moves: Size) -> List<i32> {
  List.filled_by(moves + 1, at => if at % 2 == 0 { 7 } else { 7 + steps[at / 2 % steps.size] })
}

fn stride_of(steps: [i32], moves: Size) -> Int { Grid.learn([moving_by(steps, moves)]).stride }

test stride_of {
  [256], 100      => 256
  [32, 48], 100   => 16
  [-25, 100], 100 => 25
  [256, 1], 100   => 1
  [0], 100        => 1
  [256], 8        => 256
  [256], 7        => 1
}

test "a few stray readings don't hide the stride, and make steps off it that much likelier" {
  var run = moving_by([16], 1000)
  for at in 100..=500 by 100 { run[at] += 1 }
  grid = Grid.learn([run])
  expect grid.stride == 16 and grid.on_share.is_near(0.99, 1.0e-9)
}

test "runs may each have an offset of their own" {
  run = moving_by([16], 100)
  expect Grid.learn([run, run.map(value => value + 5)]).stride == 16
}

test "the steps that round to any one number of strides share all of its chance" (strides: i8) {
  stride = each(2, 5, 16)
  grid = Grid.learn([moving_by([i32(stride)], 100)])
  nearby = List.filled_by(2 * stride, at => grid.round((Int(strides) - 1) * stride + at))
  expect nearby.filter(one => one.0 == strides).sum(one => one.1).is_near(1.0, 1.0e-12)
  expect grid.round(Int(strides) * stride) == (strides, grid.on_share)
}
