import system { FakeLog, FakeStdout }

test "the demo shows a glide, a crossfade in the gap and one at the deadline" {
  set_time_limit(120s)
  var stdout = FakeStdout.new()
  code = with Console = edit stdout, Log = FakeLog.new() { main() }
  expect code == 0

  lines = stdout.out.utf8_lossy()
  expect lines.contains(" 2.00 s    the 40 m tower glides from 124.42 ms to 124.61 ms")
  expect lines.contains("15.64 s    the 220 m tower crossfades to 645.60 ms")
  expect lines.contains("32.00 s    the 220 m tower crossfades to 649.91 ms")
}
