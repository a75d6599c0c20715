// The defaults that README.md gives, each found by what a line does on both sides of it.
import towerdelay { DelayLine, Reading, Tower }
import ./helpers { busy_line, expect_wait, hold, loud, second }

test "a delay can be up to 2 s at 48 kHz" {
  expect DelayLine([96_000.0]).delay(0) == 96_000.0
  expect DelayLine([96_000.001]) fails :delay_out_of_range(0)
}

test "a tower is placed at 48 kHz, with no offset" {
  expect DelayLine.for_towers([Tower { meters: 331.3 }], celsius: 0.0).delay(0) == 48_000.0
}

test "a glide takes 4 s for each millisecond" {
  var line = busy_line([4800.0])
  line.move(0, 4800.0 + 96.0)
  hold(edit line, loud, 4 * second)
  expect 47.999 < line.delay(0) - 4800.0 <= 48.0
}

test "a correction of more than 2 ms is large" {
  direction = each(1.0, -1.0)
  var line = busy_line([4800.0])
  line.move(0, 4800.0 + direction * 96.0)
  expect line.motion(0) == :gliding
  line.move(0, 4800.0 + direction * 96.000_001)
  expect line.motion(0) == :waiting
}

test "a crossfade takes 50 ms" {
  var line = busy_line([4800.0])
  line.move(0, 9600.0, deadline: 0s)
  hold(edit line, loud, 2399)
  expect line.motion(0) == :crossfading
  hold(edit line, loud, 1)
  expect line.motion(0) == :steady
}

test "sound is quiet up to -40 dBFS" {
  hundredth_of_full_scale = 21_474_836
  (excess, is_quiet) = each((0, true), (1, false))
  level = i32(each(1, -1) * (hundredth_of_full_scale + excess))
  var line = busy_line([4800.0], sample: level)
  line.move(0, 9600.0)
  hold(edit line, level, 1)
  expect line.motion(0) == if is_quiet { :crossfading } else { :waiting }
}

test "a large correction waits for 30 s, after a move or an align" {
  var line = busy_line([4800.0])
  if each(true, false) { line.move(0, 9600.0) } else { line.align([Tower { meters: 70.0 }], 25.0) }
  expect_wait(edit line, 30 * second)
}

test "a large correction waits for 30 s after a reading" {
  var line = busy_line([4800.0])
  for _ in 0..61 {
    line.follow([Tower { meters: 70.0 }], Reading { celsius: 25.0 })
  }

  expect_wait(edit line, 30 * second)
}
