import system { FakeLog, FakeStdout }

test "the example prints what its comments say" {
  var stdout = FakeStdout.new()
  code = with Console = edit stdout, Log = FakeLog.new() { main() }
  expect code == 0
  expect stdout.out.utf8_lossy().lines() == [
    `{"layout":1,"row":{"name":"Ann","city":"Oslo","visits":0}}`,
    `{"name":"Ann","address":{"city":"Oslo"},"visits":0,"tier":"legacy"}`,
    "1",
  ]
}
