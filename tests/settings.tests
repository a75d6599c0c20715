// The settings that a line refuses.
import towerdelay { DelayLine, Settings }

test "the settings are checked in order, and before the delays" {
  usual = Settings {}
  var settings = Settings {
    sample_rate: -1,
    longest_delay: -1s,
    glide_ppm: -1,
    largest_glide: -1s,
    crossfade: -1s,
    quiet_level: -1,
    memory: -1,
    tolerance: -1s,
  }

  expect DelayLine([0.0], settings) fails :bad_setting(:sample_rate)
  settings.sample_rate = usual.sample_rate
  expect DelayLine([0.0], settings) fails :bad_setting(:longest_delay)
  settings.longest_delay = usual.longest_delay
  expect DelayLine([0.0], settings) fails :bad_setting(:glide_ppm)
  settings.glide_ppm = usual.glide_ppm
  expect DelayLine([0.0], settings) fails :bad_setting(:largest_glide)
  settings.largest_glide = usual.largest_glide
  expect DelayLine([0.0], settings) fails :bad_setting(:crossfade)
  settings.crossfade = usual.crossfade
  expect DelayLine([0.0], settings) fails :bad_setting(:quiet_level)
  settings.quiet_level = usual.quiet_level
  expect DelayLine([0.0], settings) fails :bad_setting(:memory)
  settings.memory = usual.memory
  expect DelayLine([0.0], settings) fails :bad_setting(:tolerance)
  settings.tolerance = usual.tolerance
  expect DelayLine([0.0], settings) fails :delay_out_of_range(0)
}
