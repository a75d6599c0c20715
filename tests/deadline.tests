// How long a large correction waits if the music never stops.
import towerdelay { DelayLine, Settings, Tower }
import ./helpers {
  busy_line, expect_wait, hold, loud, music, noise, one_kilohertz, play, second, two_towers,
}

const short_fades = Settings { ..one_kilohertz, crossfade: 4ms }

test "a deadline is counted at the line's own sample rate, and rounded down" {
  (sample_rate, frames) =
    each((8000, 2000), (44_100, 11_027), (48_000, 12_002), (96_000, 24_005), (384_000, 96_023))

  var line = busy_line([100.0], Settings { sample_rate })
  line.move(0, 4000.0, deadline: 250_060us)
  expect_wait(edit line, frames)
}

test "align gives each of 64 towers its own delay, and the stated deadline" {
  towers = List.filled_by(64, tap => Tower { meters: 100.0 + F64(tap), offset: tap * 100us })
  settings = Settings { sample_rate: 96_000 }
  var line = DelayLine.for_towers(towers, celsius: 32.0, settings)
  hold(edit line, loud, 96_000)
  line.align(towers, celsius: 20.0, deadline: 100ms)
  expect_wait(edit line, 9600)

  cooled = DelayLine.for_towers(towers, celsius: 20.0, settings)
  for tap in 0..towers.size { expect line.delay(tap) == cooled.delay(tap) }
}

test "one stray align ends a wait, and the next wait has a whole new deadline" {
  towers = [Tower { meters: 200.0 }]
  var line = DelayLine.for_towers(towers, celsius: 30.0)
  hold(edit line, music, second)
  line.align(towers, celsius: 22.0)
  hold(edit line, music, 20 * second)
  expect line.motion(0) == :waiting
  line.align(towers, celsius: 30.0)
  expect line.motion(0) == :steady
  line.align(towers, celsius: 22.0)
  expect_wait(edit line, 1_440_000, music)
}

test "a new large correction doesn't put off a deadline" {
  var line = busy_line([10.0], short_fades)
  line.move(0, 50.0, deadline: 100ms)
  _ = play(edit line, noise(60))
  line.move(0, 55.0, deadline: 100ms)
  expect_wait(edit line, 40)
  expect line.delay(0) == 55.0
}

test "a deadline can be brought forward" {
  var line = busy_line([10.0], short_fades)
  line.move(0, 50.0, deadline: Duration.from_seconds(Int.max_value()))
  line.move(0, 50.0, deadline: 7ms)
  expect_wait(edit line, 7)
}

test "a deadline that has passed is due at once" {
  var line = busy_line([10.0], short_fades)
  line.move(0, 50.0, deadline: each(0s, -1h))
  expect_wait(edit line, 0)
}

test "a correction that's withdrawn takes its deadline with it" {
  var line = busy_line([10.0], short_fades)
  line.move(0, 50.0, deadline: 5ms)
  line.move(0, 10.0)
  expect line.motion(0) == :steady
  line.move(0, 50.0, deadline: 100ms)
  expect_wait(edit line, 100)
}

test "align passes its deadline on" {
  var line = DelayLine.for_towers(two_towers, celsius: 30.0)
  line.align(two_towers, celsius: 26.0, deadline: 1ms)
  _ = play(edit line, List.filled(48, i32.max_value()))
  expect line.motion(1) == :crossfading
}
