import system { FakeStdout }

test "the held calibrator follows the drift, and the counting one overstates it" with calibrator {
  var stdout = FakeStdout.new()
  with Console = edit stdout { run_shop() }
  text = stdout.out.utf8_lossy()
  expect text.lines().has(" 45     20%     20%     34%")
  expect text.lines().has("150     40%     39%     55%")
}
