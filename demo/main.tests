import system { FakeLog, FakeStdout }

test "the demo lists its catalog, and says that it was cut short" {
  var stdout = FakeStdout.new()
  code = with Console = edit stdout, Log = FakeLog.new() { main() }
  expect code == 0
  lines = stdout.out.utf8_lossy().lines().map(line => "{line}")
  expect lines[..2] == ["9 assemblies and 8 reactions", "The catalog is cut short by max_parts."]
  expect lines.last_items(4).map(line => "{line.trim().cut(':').0}")
    == ["join", "join", "dye", "close"]
}
