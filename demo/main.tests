import system { FakeLog, FakeStdout }

test "only the fish that's dragged too far, and the figure that's bound by its whole outline, flip" {
  var stdout = FakeStdout.new()
  code = with Console = edit stdout, Log = FakeLog.new() { main() }
  expect code == 0

  picture = stdout.out.utf8_lossy()
  expect picture.count(": 0 flipped, 1 outside") == 3
  expect picture.contains("Dragged too far: 26 flipped, 1 outside")
  expect picture.contains("Whole outline: 40 flipped, 0 outside")
  expect picture.contains("Line of sight: 0 flipped, 0 outside")
  expect picture.count("fill='red'") == 26 + 40
}
