import system { FakeLog, FakeStdout }

test "the picture has a panel for each mode, and only whole loses all of the wave" {
  var stdout = FakeStdout.new()
  code = with Console = edit stdout, Log = FakeLog.new() { main() }
  expect code == 0
  panels = stdout.out.utf8_lossy().split_text("<g ").map(part => part.contains("#e76f51"))
  expect panels[1..] == [false, true, true, true]
}
