import system { FakeLog, FakeStdout }

test "the demo reads on past the packet that was lost" {
  var stdout = FakeStdout.new()
  code = with Console = edit stdout, Log = FakeLog.new() { main() }
  expect code == 0

  printed = stdout.out.utf8_lossy()
  (before, after) = printed.cut_text("were lost")
  expect before.contains("on the ground from 189 to 492")
  expect after is some(rest) and rest.contains("on the ground from")
}
