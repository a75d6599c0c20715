// The settings that a line refuses.
import towerdelay { DelayLine, Settings }
import ./helpers { one_tower }

test "a bad sample rate is refused" {
  expect DelayLine([], Settings { sample_rate: each(0, -1) }) fails :bad_setting(:sample_rate)
}

test "a ring that's too short or too long is refused" {
  longest_delay = each(0s, -1s, 20us, 6m, Duration.from_seconds(Int.max_value()))
  expect DelayLine([], Settings { longest_delay }) fails :bad_setting(:longest_delay)
}

test "a bad glide limit is refused" {
  expect DelayLine([], Settings { glide_ppm: each(-1, 0, 1_000_000) }) fails :bad_setting(
    :glide_ppm
  )
}

test "bad crossfade settings are refused" {
  expect DelayLine([], Settings { crossfade: each(-1s, 0s, 1h) }) fails :bad_setting(:crossfade)
  expect DelayLine([], Settings { largest_glide: each(-1us, 1h) }) fails :bad_setting(
    :largest_glide
  )
}

test "a negative quiet level is refused" {
  expect DelayLine([], Settings { quiet_level: -1 }) fails :bad_setting(:quiet_level)
}

test "a bad memory or tolerance is refused" {
  memory = each(-1, 0, 2, 254, 256, 257)
  expect DelayLine([], Settings { memory }) fails :bad_setting(:memory)
  expect DelayLine.for_towers(one_tower, 30.0, Settings { memory }) fails :bad_setting(:memory)
  expect DelayLine([], Settings { tolerance: -1us }) fails :bad_setting(:tolerance)
}

test "the settings are checked in order, and before the delays" {
  usual = Settings {}
  var settings = Settings {
    sample_rate: -1,
    longest_delay: -1s,
    glide_ppm: -1,
    largest_glide: -1s,
    crossfade: -1s,
    quiet_level: -1,
    memory: -1,
    tolerance: -1s,
  }

  expect DelayLine([0.0], settings) fails :bad_setting(:sample_rate)
  settings.sample_rate = usual.sample_rate
  expect DelayLine([0.0], settings) fails :bad_setting(:longest_delay)
  settings.longest_delay = usual.longest_delay
  expect DelayLine([0.0], settings) fails :bad_setting(:glide_ppm)
  settings.glide_ppm = usual.glide_ppm
  expect DelayLine([0.0], settings) fails :bad_setting(:largest_glide)
  settings.largest_glide = usual.largest_glide
  expect DelayLine([0.0], settings) fails :bad_setting(:crossfade)
  settings.crossfade = usual.crossfade
  expect DelayLine([0.0], settings) fails :bad_setting(:quiet_level)
  settings.quiet_level = usual.quiet_level
  expect DelayLine([0.0], settings) fails :bad_setting(:memory)
  settings.memory = usual.memory
  expect DelayLine([0.0], settings) fails :bad_setting(:tolerance)
  settings.tolerance = usual.tolerance
  expect DelayLine([0.0], settings) fails :delay_out_of_range(0)
}
