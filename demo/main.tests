import system { FakeLog, FakeStdout }

test "only the fish that's dragged too far has flipped triangles" {
  var stdout = FakeStdout.new()
  code = with Console = edit stdout, Log = FakeLog.new() { main() }
  expect code == 0

  picture = stdout.out.utf8_lossy()
  expect picture.count(": 0 flipped, 1 outside") == 3
  expect picture.contains("Dragged too far: 26 flipped, 1 outside")
  expect picture.count("fill='red'") == 26
}
