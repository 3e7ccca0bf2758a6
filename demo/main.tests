import system { FakeLog, FakeStdout }

test "the demo ends with the crates in order" {
  var stdout = FakeStdout.new()
  code = with Console = edit stdout, Log = FakeLog.new() { main() }
  expect code == 0
  expect stdout.out.starts_with("6 swaps, where at least 5 are needed\n  C B D\n  E . A\n")
  expect stdout.out.ends_with("  A B C\n  D E .\n")
}
