import system { FakeLog, FakeStdout }

test "the demo prints both routines" {
  var stdout = FakeStdout.new()
  code = with Console = edit stdout, Log = FakeLog.new() { main() }
  printed = stdout.out.utf8_lossy()
  expect code == 0 and printed.starts_with("// 98304 multiplications\n")
  expect printed.contains(
    "-- 9 multiplications\nfunction rotate(point, turn)\n  local result = \{}\n"
  )
}
