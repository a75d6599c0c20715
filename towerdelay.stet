// A multi-tap delay ring that keeps distant loudspeaker towers in time with the stage.
//
// The mix is written into one ring, and each tower reads it through a tap of its own. Samples are
// signed 32-bit numbers that use the whole range, so shift 24-bit audio left by 8.

pub module

part line/audio, line/checks, line/steering
part rules/chunks, rules/laws, rules/line, rules/weather

// A panic would silence the show. This also proves that every read is inside the ring.
must not panic

import ./core/air { Air, Celsius, Heading, speed_of_sound }
import ./core/delay {
  Delay, frames_in, frames_until, from_duration, from_samples, max_samples, nearest_whole,
  one_sample, to_samples, to_ticks,
}
import ./core/memory as memories { Memory }
import ./core/quiet { QuietRuns }
import ./core/ring { Ring }
import ./core/tap as taps { Limits, Tap }

pub data Settings {
  sample_rate: Int = 48_000,

  // This and `crossfade` size the ring. Sound travels about 340 meters in a second.
  longest_delay: Duration = 2s,

  // The fastest that a tap glides, in samples of delay for each million frames. A glide bends the
  // pitch by the same ratio, and 250 is under half a cent.
  glide_ppm: Int = 250,

  // A correction up to this size is small, and glides. A larger one waits, and then crossfades.
  largest_glide: Duration = 2ms,

  // A crossfade that begins before its deadline is shortened, if need be, to the shorter of its two
  // delays. That keeps it inside the quiet.
  crossfade: Duration = 50ms,

  // A passage is quiet if no sample in it is further from 0 than this, which is -40 dBFS.
  // `set_quiet_level` changes it during the show.
  quiet_level: i32 = i32.max_value() / 100,

  // How many of the latest readings `follow` remembers. It has to be odd, from 1 to 255.
  memory: Int = 61,

  // `follow` leaves a tap alone if its target is a whole sample, and this close to where it
  // belongs.
  tolerance: Duration = 500us,
}

pub data Tower {
  // How far the tower is from the stage's loudspeakers.
  meters: F64,

  // This is added to the sound's travel time. Some 10 ms makes the music seem to come from the
  // stage, and a negative offset makes up for the latency of the tower's own equipment.
  offset: Duration = 0s,

  // The tower's direction from the stage, from 0 to 360 degrees. Only `follow` uses it.
  bearing: F64 = 0.0,
}

// What the weather station says, with no smoothing.
pub data Reading {
  // From -90 to 60.
  celsius: F64,

  // The relative humidity, from 0 to 100 percent.
  humidity: F64 = 0.0,

  // From 0 to 40 meters per second.
  wind_speed: F64 = 0.0,

  // The direction that the wind blows from, from 0 to 360 degrees.
  wind_bearing: F64 = 0.0,
}

pub type Setting =
  | sample_rate
  | longest_delay
  | glide_ppm
  | largest_glide
  | crossfade
  | quiet_level
  | memory
  | tolerance

pub type Motion = taps.Motion

pub type Problem =
  | bad_setting(Setting)
  | bad_temperature
  | bad_distance(tap: Size)
  | delay_out_of_range(tap: Size)
  | bad_humidity
  | bad_wind_speed
  | bad_wind_bearing
  | bad_bearing(tap: Size)
  | failed_sensor

Problem is Shown {
  fn text(self) -> Text {
    match self {
      :bad_setting(setting) => "the setting {setting.name} is out of range"
      :bad_temperature => "the air temperature has to be from -90 to 60 degrees Celsius"
      :bad_distance(tap) => "the distance for tap {tap} is negative, or isn't a number"
      :delay_out_of_range(tap) => "tap {tap} needs a delay between one sample and longest_delay"
      :bad_humidity => "the humidity has to be from 0 to 100 percent"
      :bad_wind_speed => "the wind's speed has to be from 0 to 40 meters per second"
      :bad_wind_bearing => "the wind's bearing has to be from 0 to 360 degrees"
      :bad_bearing(tap) => "the bearing for tap {tap} has to be from 0 to 360 degrees"
      :failed_sensor => "the temperature is over 10 degrees from the median of those remembered"
    }
  }
}

pub const default_deadline = 30s

pub type DelayLine {
  settings: Settings,
  limits: Limits,
  sound: Ring,
  quiet: QuietRuns,
  taps: List<Tap>,
  memory: Memory,

  // The whole mix so far. It isn't stored, but lets the claims speak of the show itself.
  show: ProofOnly<List<i32>> = proof_only([]),
}
  claim holds_newest(@sound.recent(), @show) and @quiet.heard == @show
  claim @settings.is_valid()
    and @settings.converts_to(@limits)
    and @quiet.level == @settings.quiet_level
  claim @sound.capacity == ring_size(@limits)
  claim @quiet.recent().size == @sound.capacity and @memory.capacity == @settings.memory
  claim every tap in @taps {
    stays_within(tap, @limits.longest) and has_no_fade_over(tap, @limits.fade_length)
  }

// Makes a line with a tap for each delay, in samples.
pub fn DelayLine.new(delays: [F64], settings: Settings = Settings {}) -> DelayLine fails Problem {
  claim succeeds
    == (settings.is_valid() and every samples in delays { settings.has_room_for(samples) })
  claim if succeeds { result.settings == settings }

  // The line starts silent, with each tap steady where it was asked to be.
  claim if succeeds {
    result.sound.recent().all(sample => sample == 0) and result.show.size == 0
  }

  claim if succeeds {
    are_placed(result.taps, delays) and result.memory.recent().size == 0
  }

  limits = settings.checked_limits()
  var placed = List<Tap>()
  for tap, samples in delays {
    placed.push(Tap(checked_delay(tap, from_samples(samples), limits)))
  }

  capacity = ring_size(limits)
  DelayLine {
    settings,
    limits,
    sound: Ring(capacity, 0),
    quiet: QuietRuns(capacity, settings.quiet_level),
    taps: placed,
    memory: Memory(settings.memory),
  }
}

// Makes a line with a tap for each tower, already in time for this air temperature.
pub fn DelayLine.for_towers(
  towers: [Tower],
  celsius: F64,
  settings: Settings = Settings {},
) -> DelayLine fails Problem {
  claim succeeds == (settings.is_valid() and settings.can_place(towers, celsius))
  claim if succeeds {
    result.settings == settings
      and result.show.size == 0
      and result.memory.recent().size == 0
      and are_placed(result.taps, towers.map(tower => settings.delay_for(tower, celsius)))
  }

  speed = speed_of_sound(checked_temperature(celsius))
  var delays = List<F64>()
  for tap, tower in towers {
    tower.check_distance(tap)
    delays.push(tower.samples_late(speed, settings.sample_rate))
  }

  DelayLine(delays, settings)
}

pub fn DelayLine.tap_count(self) -> Size { @taps.size }

// The delay that a tap is playing at, in samples. During a crossfade, it's the one that's fading
// in.
pub fn DelayLine.delay(self, tap: Size) -> F64 {
  require tap < @tap_count()
  claim is_near(@taps[tap].delay, result)

  to_samples(@taps[tap].delay)
}

// The delay that a tap was last asked for, in samples.
pub fn DelayLine.target(self, tap: Size) -> F64 {
  require tap < @tap_count()
  claim is_near(@taps[tap].target, result)

  to_samples(@taps[tap].target)
}

pub fn DelayLine.motion(self, tap: Size) -> Motion {
  require tap < @tap_count()
  spec asked = @taps[tap]
  claim match result {
    :crossfading => asked.fade is not none
    :waiting => asked.fade is none and not @settings.is_small(asked)
    :gliding => asked.fade is none and @settings.is_small(asked) and asked.delay != asked.target
    :steady => asked.fade is none and asked.delay == asked.target
  }

  @taps[tap].motion(@limits)
}

// Starts moving a tap to a new delay, in samples. If the correction is large, its crossfade begins
// at the next quiet passage, or at the latest once `deadline` more of the mix has been processed.
pub fn DelayLine.move(edit self, tap: Size, samples: F64, deadline: Duration = default_deadline)
    fails Problem {
  require tap < @tap_count()
  claim never allocates
  claim never frees
  claim succeeds == (from_samples(samples) is some(asked) and asked <= @limits.longest)
  claim if succeeds {
    @settings.has_aimed((old @taps)[tap], @taps[tap], samples, deadline)
  } else {
    identical(self, old self)
  }

  claim identical(self, DelayLine { ..old self, taps: @taps }) and @taps.size == old @taps.size
  claim every other, before in old @taps { other == tap or @taps[other] == before }

  @aim(tap, checked_delay(tap, from_samples(samples), @limits), deadline)
}

// Starts moving each tap to its tower's delay at this air temperature, as `move` does. If any of
// the delays is refused, no tap moves.
pub fn DelayLine.align(
  edit self,
  towers: [Tower],
  celsius: F64,
  deadline: Duration = default_deadline,
) fails Problem {
  require towers.size == @tap_count()
  claim never allocates
  claim never frees
  claim succeeds == @settings.can_place(towers, celsius)
  claim if fails { identical(self, old self) }
  claim identical(self, DelayLine { ..old self, taps: @taps }) and @taps.size == old @taps.size
  claim if succeeds {
    every tap, tower in towers {
      @settings.has_aimed(
        (old @taps)[tap],
        @taps[tap],
        @settings.delay_for(tower, celsius),
        deadline,
      )
    }
  }

  speed = speed_of_sound(checked_temperature(celsius))
  for tap, tower in towers {
    tower.check_distance(tap)
    _ = checked_delay(tap, from_samples(tower.samples_late(speed, @settings.sample_rate)), @limits)
  }

  for tap, tower in towers {
    invariant every later in tap..towers.size { @taps[later] == (old @taps)[later] }
    invariant every earlier in 0..tap {
      @settings.has_aimed(
        (old @taps)[earlier],
        @taps[earlier],
        @settings.delay_for(towers[earlier], celsius),
        deadline,
      )
    }

    @move(tap, tower.samples_late(speed, @settings.sample_rate), deadline)
  }
}

// Remembers a raw weather reading. Once the memory is full, this keeps each tap at its tower's
// middle delay, which is the median of those that the remembered readings give. A tap that's
// outside the tolerance, or between samples, starts moving to the nearest whole sample, as it does
// for `move`.
//
// A tap whose rounded middle delay is out of range is left as it was, and the call fails with
// `:delay_out_of_range` for the first such tap. The reading is still remembered, and the other taps
// have followed it. Any other failure is a refusal, and changes nothing.
pub fn DelayLine.follow(
  edit self,
  towers: [Tower],
  reading: Reading,
  deadline: Duration = default_deadline,
) fails Problem {
  require towers.size == @tap_count()
  claim never allocates
  claim never frees
  claim terminates

  spec remembered = (old self).readings_if_accepted(reading)
  spec is_remembered = (old self).accepts(towers, reading)
  claim if is_remembered {
    identical(@memory.recent(), remembered) and (succeeds or fails :delay_out_of_range(_))
  } else {
    identical(self, old self) and fails and not fails :delay_out_of_range(_)
  }

  claim if succeeds { @settings.all_fit(towers, remembered) }
  claim if fails :delay_out_of_range(tap) { @settings.is_first_misfit(tap, towers, remembered) }
  claim identical(self, DelayLine { ..old self, taps: @taps, memory: @memory })
  claim @taps.size == old @taps.size
  claim if is_remembered { @has_steered(old @taps, towers, deadline) }

  // So no tower that's in range is left out of time, no other is touched, and strays can't send one
  // astray.
  claim if is_remembered and remembered.size == @settings.memory {
    every tap, tower in towers {
      middle = @settings.middle_of(tower, remembered)
      if @settings.fits(middle) { @settings.is_in_time(@taps[tap], middle) }
    }
  }

  claim every tap, tower in towers {
    @taps[tap] == (old @taps)[tap] or @settings.fits(@settings.middle_of(tower, remembered))
  }

  claim every tap, tower in towers {
    @taps[tap] == (old @taps)[tap] or @settings.heeds_most(@taps[tap].target, tower, remembered)
  } by {
    strays_are_outvoted(@settings, tower, remembered)
  }

  latest = reading.checked_air()
  check_towers(towers)
  if @memory.contradicts(reading.celsius) { fail :failed_sensor }
  @memory.remember(latest)
  if @steer_all(towers, deadline) is some(misfit) { fail :delay_out_of_range(misfit) }
}

// Empties the memory of readings, and moves nothing. Call it if the air has really changed by more
// than 10 °C, since `follow` takes that for a failed sensor. Check the sensor first, since a dead
// one would then be believed.
pub fn DelayLine.forget_readings(edit self) {
  claim never allocates
  claim never frees
  claim @memory.recent().size == 0 and identical(self, DelayLine { ..old self, memory: @memory })

  @memory.clear()
}

// The largest sample that now counts as quiet.
pub fn DelayLine.quiet_level(self) -> i32 {
  claim never allocates
  claim never frees
  claim result == @settings.quiet_level

  @settings.quiet_level
}

// From the next frame, every tap judges its passage by this level, including the sound that has
// already arrived. A crossfade that has begun goes on. A new level takes one pass over the ring.
pub fn DelayLine.set_quiet_level(edit self, level: i32) fails Problem {
  claim never allocates
  claim never frees
  claim terminates
  claim if level < 0 { fails :bad_setting(:quiet_level) } else { succeeds }
  claim if succeeds {
    @settings == Settings { ..old @settings, quiet_level: level }
  }

  claim identical(self, DelayLine { ..old self, settings: @settings, quiet: @quiet })
  claim if fails or level == (old self).quiet_level() { identical(self, old self) }

  if level < 0 { fail :bad_setting(:quiet_level) }
  if level == @settings.quiet_level { return }
  @settings.quiet_level = level
  @quiet.set_level(level, @sound.recent())
}

// Takes a block of the mix, of any size, and writes a block for each tap, one after another in
// `out`. A tap plays silence until the start of the mix reaches it.
pub fn DelayLine.process(edit self, mix: [i32], edit out: [i32]) {
  require out.size == @tap_count() * mix.size
  claim never allocates
  claim never frees
  claim terminates

  // The ring moves on by just this block.
  spec heard = (old self).sound.recent() + mix
  claim @sound.recent() == heard[mix.size..] and @show == old @show + mix
  claim @settings == old @settings and identical(@memory, old @memory)
  claim @taps.size == old @taps.size

  // Every tap moves, and plays each sample, just as rules/motion.stet says.
  spec scene = (old self).scene(mix)
  claim every index, before in old @taps {
    state_of(before).performs(scene, channel(out, index, mix.size), state_of(@taps[index]))
  }

  // These promises follow from that, and would catch a slip in those rules.
  claim every index, before in old @taps {
    is_exact(before, @taps[index], channel(out, index, mix.size), heard)
      and fades_quietly(state_of(before), scene, mix.size)
      and @settings.keeps_glide_limit(before, @taps[index], mix.size)
      and @settings.keeps_deadline(before, @taps[index], scene, mix.size)
      and keeps_its_fade(before, @taps[index], mix.size)
  } by {
    rules_keep_sound(before, @taps[index], scene, channel(out, index, mix.size), heard)
    rules_keep_limits(@settings, before, @taps[index], scene, mix.size)
  }

  @play_block(mix, edit out)
}
