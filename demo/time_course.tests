import system { FakeLog, FakeStdout }

// These are also the exact solution of A' = -4A² + 3(10 - A), to two places.
test "the time course is the one in README.md" {
  var stdout = FakeStdout.new()
  code = with Console = edit stdout, Log = FakeLog.new() { main() }
  expect code == 0
  expect stdout.out.utf8_lossy() == """
    time single paired
    0.0 10.00 0.00
    0.1 2.76 7.24
    0.2 2.43 7.57
    0.3 2.39 7.61
    0.4 2.39 7.61

    """
}
