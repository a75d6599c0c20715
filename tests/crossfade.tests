// How a tap makes a large correction.
import towerdelay { DelayLine, Settings }
import ./helpers {
  busy_line, delayed, expect_wait, noise, one_kilohertz, play, play_in_blocks, ramp,
}

const settings = Settings { ..one_kilohertz, largest_glide: 2ms, crossfade: 4ms }

test "a correction is large if it's more than largest_glide, either way" {
  var line = busy_line([10.0], settings)
  line.move(0, each(8.0, 12.0))
  expect line.motion(0) == :gliding
  line.move(0, each(7.999, 12.001))
  expect line.motion(0) == :waiting
}

test "a crossfade is a straight line from the old delay to the new one" {
  mix = ramp(40).map(sample => sample + 1_000_000_000)
  var line = DelayLine([10.0], settings)
  _ = play(edit line, mix[..30])
  line.move(0, 20.0, deadline: 2ms)
  played = play_in_blocks(edit line, mix[30..], each(1, 3, 10))[0]
  expect List.filled_by(10, k => Int(mix[30 + k] - played[k]) / 1000)
    == [10, 10, 12, 14, 16, 18, 20, 20, 20, 20]
}

test "a tap is exact until its deadline, and again after its crossfade" {
  mix = noise(1500)
  var line = DelayLine([1.0], settings)
  line.move(0, 300.0, deadline: 1s)
  played = play_in_blocks(edit line, mix, each(1, 100, 1500))[0]
  expect played[..1000] == delayed(mix, 1)[..1000]
  expect played[1000] != delayed(mix, 1)[1000]
  expect played[1004..] == delayed(mix, 300)[1004..]
}

test "a crossfade keeps full scale without a dip or an overflow" {
  level = each(i32.min_value(), i32.max_value())
  var line = DelayLine([10.0], Settings { ..settings, crossfade: 600ms })
  _ = play(edit line, List.filled(100, level))
  line.move(0, 50.5, deadline: 0s)
  expect play(edit line, List.filled(700, level))[0] == List.filled(700, level)
}

test "a crossfade finishes before the next one begins" {
  var line = busy_line([10.0], settings)
  line.move(0, 50.0, deadline: 0s)
  _ = play(edit line, noise(1))
  line.move(0, 90.0, deadline: 0s)
  expect line.motion(0) == :crossfading and line.delay(0) == 50.0
  expect_wait(edit line, 3)
}
