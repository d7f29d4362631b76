import system { FakeLog, FakeStdout }

test "the flat filter passes, and the other two fail for their own reasons" {
  set_time_limit(120s)
  var stdout = FakeStdout.new()
  code = with Console = edit stdout, Log = FakeLog.new() { main() }
  printed = stdout.out.utf8_lossy()
  expect code == 0 and printed.starts_with("Flat: passed\n")
  expect printed.contains("Resonant: failed\n") and printed.contains("a peak of 18.07")
  expect printed.contains("Limited: failed\n") and printed.contains("clips from amplitude 1.01")
}
