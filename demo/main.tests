import system { FakeLog, FakeStdout }

test "the demo shows a glide, a crossfade in the gap and one at the deadline" {
  set_time_limit(120s)
  var stdout = FakeStdout.new()
  code = with Console = edit stdout, Log = FakeLog.new() { main() }
  expect code == 0

  lines = stdout.out.utf8_lossy()
  expect lines.contains(" 4.00 s    the 40 m tower glides from 124.42 ms to 124.40 ms")
  expect lines.contains("15.64 s    the 220 m tower crossfades to 645.85 ms")
  expect lines.contains("32.00 s    the 220 m tower crossfades to 650.67 ms")

  // The stray doesn't disturb the wait that ends in the gap, and the failed sensor is refused.
  expect lines.contains("12.00 s  the station reads 32.9 °C")
  expect lines.count("waits to go") == 4
  expect lines.contains("18.00 s    that's refused: the temperature is over 10 degrees")
}
