import system { FakeLog, FakeStdout }

test "the demo repairs a false jump of 16 degrees, and keeps the real one" {
  var stdout = FakeStdout.new()
  code = with Console = edit stdout, Log = FakeLog.new() { main() }
  expect code == 0
  expect stdout.out.contains("  2996    27.56    11.56    27.56  repaired\n")
  expect stdout.out.contains("  3000    43.63    43.63    43.63  received\n")
}

test "the faulty cell fails, and the others pass" {
  var stdout = FakeStdout.new()
  code = with Console = edit stdout, Log = FakeLog.new() { main() }
  expect code == 0
  expect stdout.out.contains(
    "   2    4255     745       0       0          3383           3383  failed\n"
  )
  for cell in [0, 1, 3] {
    expect stdout.out.contains(
      "   {cell}    5000       0       0       0          none           none  passed\n"
    )
  }
}
