import system { FakeLog, FakeStdout }

test "the demo shows that no test looks in the lower half, or for a missing number" {
  var stdout = FakeStdout.new()
  code = with Console = edit stdout, Log = FakeLog.new() { main() }
  printed = stdout.out.utf8_lossy()
  expect code == 0
  expect printed.contains("search for 5 in -1 words: halted at lines [3, 24]\n")
  expect printed.contains("  3 |  3   call check_size\n  2 |  4   r3 = 0\n")
  expect printed.ends_with("line 6 never jumped\nline 11 never jumped\n")
}
