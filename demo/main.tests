import system { FakeLog, FakeStdout }

test "the demo finds the two quotations, and says why" {
  var stdout = FakeStdout.new()
  code = with Console = edit stdout, Log = FakeLog.new() { main() }
  expect code == 0
  expect stdout.out.utf8_lossy().lines() == [
    `"The whale has gone back to the sea,"`,
    "  whale at 15..20",
    "  sea at 42..45",
    "  in Chapter 1",
    `"One whale or another whale, it's all one to the sea,"`,
    "  whale at 199..204",
    "  sea at 226..229",
    "  in Chapter 2",
    "2 other quotations don't match.",
  ]
}
