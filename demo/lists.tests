import system { FakeLog, FakeStdout }

test "the example prints what its comments say" {
  var stdout = FakeStdout.new()
  code = with Console = edit stdout, Log = FakeLog.new() { main() }
  row = `{"tags":["gift"],"items":[{"code":"A","qty":1},{"code":"","qty":3}]}`
  expect code == 0
  expect stdout.out.utf8_lossy() == "{row}\n\"gift\"\n1\n3\n1\n"
}
