import system { FakeLog, FakeStdout }

test "the demo prints an estimate, the exact answer and three overflows" {
  var stdout = FakeStdout.new()
  code = with Console = edit stdout, Log = FakeLog.new() { main() }
  expect code == 0

  text = stdout.out.utf8_lossy()
  lines = text.lines()
  expect lines[0] == "Estimate: 9.218e-10 with a standard error of 3.2e-11, from 20 repeats"
  expect lines[1] == "Exact:    9.313225754828403e-10"
  expect lines.size == 5 and lines[2..].all(line => line.contains("█ overflows in "))
}
