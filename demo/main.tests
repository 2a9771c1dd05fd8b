import system { FakeLog, FakeStdout }

test "the demo draws every scene" {
  var stdout = FakeStdout.new()
  code = with Console = edit stdout, Log = FakeLog.new() { main() }
  page = stdout.out.utf8_lossy()
  expect code == 0 and page.contains("<svg")
  expect scenes.all().all(scene => page.contains(scene.title))
}
