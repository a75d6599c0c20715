// Checks what a caller passes in, and converts it to the line's own units.

part of towerdelay

// Checks every setting, in the order that they're declared.
fn Settings.checked_limits(self) -> Limits fails Problem {
  claim succeeds == @is_valid()
  claim if succeeds { @converts_to(result) }

  if @sample_rate < 1 { fail :bad_setting(:sample_rate) }
  longest = @checked_frames(@longest_delay, :longest_delay) * one_sample

  // At a million, a tap that's gliding back would stop the sound.
  if not 0 < @glide_ppm < 1_000_000 { fail :bad_setting(:glide_ppm) }
  largest_glide = from_duration(@largest_glide, @sample_rate) else fail :bad_setting(:largest_glide)
  fade_length = @checked_frames(@crossfade, :crossfade)
  if @quiet_level < 0 { fail :bad_setting(:quiet_level) }
  if memories.Capacity.of(@memory) is none { fail :bad_setting(:memory) }
  if @tolerance < 0s { fail :bad_setting(:tolerance) }
  Limits {
    longest,
    glide_step: @glide_ppm * one_sample / 1_000_000,
    largest_glide,
    fade_length,
    tolerance: to_ticks(@tolerance.float_seconds() * F64(@sample_rate)),
  }
}

// A setting's length in frames, from 1 to max_samples.
fn Settings.checked_frames(self, duration: Duration, setting: Setting) -> Size fails Problem {
  claim succeeds == (1 <= frames_of(duration, @sample_rate) <= max_samples)
  claim if succeeds { result == frames_of(duration, @sample_rate) }

  frames = frames_in(duration, @sample_rate) else fail :bad_setting(setting)
  if not 1 <= frames <= max_samples { fail :bad_setting(setting) }
  frames
}

// `asked` is none if no ring could hold it.
fn checked_delay(tap: Size, asked: Delay?, limits: Limits) -> Delay fails Problem {
  delay = asked else fail :delay_out_of_range(tap)
  if delay > limits.longest { fail :delay_out_of_range(tap) }
  delay
}

fn Reading.checked_air(self) -> Air fails Problem {
  celsius = checked_temperature(@celsius)
  if not 0.0 <= @humidity <= 100.0 { fail :bad_humidity }
  if not 0.0 <= @wind_speed <= 40.0 { fail :bad_wind_speed }
  if not 0.0 <= @wind_bearing <= 360.0 { fail :bad_wind_bearing }
  Air(celsius, @humidity, @wind_speed, @wind_bearing)
}

fn checked_temperature(celsius: F64) -> Celsius fails Problem {
  claim succeeds == (-90.0 <= celsius <= 60.0)

  Celsius.of(celsius) else fail :bad_temperature
}

// Only `follow` calls this, since the other calls don't look at a bearing.
fn check_towers(towers: [Tower]) fails Problem {
  for tap, tower in towers {
    invariant every earlier in towers[..tap] { earlier.is_valid() }

    tower.check_distance(tap)
    if not 0.0 <= tower.bearing <= 360.0 { fail :bad_bearing(tap) }
  }
}

fn Tower.check_distance(self, tap: Size) fails Problem {
  if not @meters >= 0.0 { fail :bad_distance(tap) }
}
