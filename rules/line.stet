// The terms that a line's claims are written in. They start from the caller's own settings.

part of towerdelay

import ./motion { Pace, Scene, is_in_range }
import ./promises {
  early_fades_stay_quiet, fades_quietly, is_busy, large_corrections_wait, resting_is_exact,
  small_corrections_glide, time_passes,
}
import ./sound { holds_newest }
import ./stretches { crossfading }
import ./tap_terms {
  has_no_fade_over, limits_match, rests_on_a_sample, sound_of, state_of, stays_within,
}
import ./units { frames_of, is_near, ticks_of, ticks_per_sample }

// The ranges that a line accepts.
spec fn Settings.is_valid(self) -> Bool {
  @sample_rate >= 1
    and 1 <= frames_of(@longest_delay, @sample_rate) <= 1 << 24
    and 1 <= @glide_ppm <= 999_999
    and 0 <= ticks_of(@largest_glide, @sample_rate) <= ticks_per_sample << 24
    and 1 <= frames_of(@crossfade, @sample_rate) <= 1 << 24
    and @quiet_level >= 0
    and 1 <= @memory <= 255
    and @memory % 2 == 1
    and @tolerance >= 0s
}

spec fn Settings.pace(self) -> Pace {
  Pace {
    glide_step: (@glide_ppm * ticks_per_sample).floor_div(1_000_000),
    largest_glide: ticks_of(@largest_glide, @sample_rate),
    fade_length: frames_of(@crossfade, @sample_rate),
    quiet_level: @quiet_level,
  }
}

// The show as this block is about to be played.
spec fn DelayLine.scene(self, block: [i32]) -> Scene {
  Scene { pace: @settings.pace(), mix: @show + block, now: @show.size }
}

// These limits are the caller's settings, in ticks and frames.
spec fn Settings.converts_to(self, limits: Limits) -> Bool {
  limits.longest == frames_of(@longest_delay, @sample_rate) * ticks_per_sample
    and limits_match(limits, @pace())
    and limits.tolerance == @tolerance_ticks()
}

spec fn Settings.has_room_for(self, samples: F64) -> Bool {
  from_samples(samples) is some(delay)
    and delay <= frames_of(@longest_delay, @sample_rate) * ticks_per_sample
}

// The time that sound takes to reach a tower, plus the tower's offset, in samples.
spec fn Settings.delay_for(self, tower: Tower, celsius: F64) -> F64 {
  speed = if -90.0 <= celsius <= 60.0 { speed_of_sound(celsius) } else { 0.0 }
  (tower.meters / speed + tower.offset.float_seconds()) * F64(@sample_rate)
}

spec fn Settings.can_place(self, towers: [Tower], celsius: F64) -> Bool {
  -90.0 <= celsius <= 60.0 and every tower in towers {
    tower.meters >= 0.0 and @has_room_for(@delay_for(tower, celsius))
  }
}

// The tap has been given this delay and this deadline, and nothing else about it has changed.
spec fn Settings.has_aimed(
  self,
  before: Tap,
  after: Tap,
  samples: F64,
  deadline: Duration,
) -> Bool {
  from_samples(samples) is some(target)
    and state_of(after)
      == state_of(before).aimed(target, frames_of(deadline, @sample_rate), @pace())
}

// A small correction moves toward its target and never past it, no faster than `glide_ppm`. Nor is
// it slower, but for the rounding of each step to a tick. It begins no crossfade.
spec fn Settings.keeps_glide_limit(self, before: Tap, after: Tap, frames: Int) -> Bool {
  moved = (after.delay - before.delay).abs()
  if @is_small(before) {
    min(before.delay, before.target) <= after.delay <= max(before.delay, before.target)
      and moved * 1_000_000 <= frames * @glide_ppm * ticks_per_sample
      and if before.fade is none {
        after.fade is none
          and (after.delay == before.target
            or (moved + frames) * 1_000_000 >= frames * @glide_ppm * ticks_per_sample)
      }
  }
}

// A large correction never glides. It waits while the music plays, until its countdown runs out,
// and no longer, unless an earlier crossfade has to end first.
spec fn Settings.keeps_deadline(self, before: Tap, after: Tap, scene: Scene, frames: Int) -> Bool {
  after.target == before.target
    and after.due_in == max(before.due_in - frames, 0)
    and if not @is_small(before) {
      (after.delay == before.delay or after.delay == before.target)
        and (if frames <= before.due_in and is_busy(state_of(before), scene, frames) {
          after.delay == before.delay
        })
        and (if frames > max(before.due_in, state_of(before).fade_left) {
          after.delay == before.target
        })
    }
}

// A crossfade stays between the same two delays, and ends after just the frames that it began with.
spec fn keeps_its_fade(before: Tap, after: Tap, frames: Int) -> Bool {
  if before.fade is some(fade) and fade.done + frames <= fade.length {
    after.delay == before.delay
      and if after.fade is some(rest) {
        rest.from == fade.from and rest.length == fade.length and rest.done == fade.done + frames
      } else {
        fade.done + frames == fade.length
      }
  }
}

spec fn Settings.is_small(self, tap: Tap) -> Bool {
  (tap.target - tap.delay).abs() * 1_000_000
    <= @largest_glide.micros() * @sample_rate * ticks_per_sample
}

proof fn rules_keep_limits(settings: Settings, before: Tap, after: Tap, scene: Scene, frames: Int) {
  require scene.pace == settings.pace() and is_in_range(state_of(before), scene) and frames >= 0
  require state_of(after) == state_of(before).after(scene, frames)
  claim settings.keeps_glide_limit(before, after, frames)
  claim settings.keeps_deadline(before, after, scene, frames)
  claim keeps_its_fade(before, after, frames)

  time_passes(state_of(before), scene, frames)
  if 1 <= frames <= state_of(before).fade_left { crossfading(state_of(before), scene, frames) }
  if settings.is_small(before) {
    small_corrections_glide(state_of(before), scene, frames)
    step = scene.pace.glide_step
    prove frames * step * 1_000_000 <= frames * settings.glide_ppm * ticks_per_sample
  } else {
    large_corrections_wait(state_of(before), scene, frames)
  }
}

// If a tap was steady at a whole-sample delay, then it still is, and it played the sound exactly,
// that many samples late. `played` and `sound` end in the same frame.
spec fn is_exact(before: Tap, after: Tap, played: [i32], sound: [i32]) -> Bool {
  first = sound.size - played.size - before.delay / ticks_per_sample
  if rests_on_a_sample(before) {
    rests_on_a_sample(after)
      and after.delay == before.delay
      and first >= 0
      and every k in 0..played.size { played[k] == sound[first + k] }
  }
}

proof fn rules_keep_sound(before: Tap, after: Tap, scene: Scene, played: [i32], sound: [i32]) {
  require is_in_range(state_of(before), scene)
    and state_of(before).performs(scene, played, state_of(after))
  require scene.now + played.size == scene.mix.size and holds_newest(sound, scene.mix)
  require played.size + before.delay / ticks_per_sample <= sound.size
  claim is_exact(before, after, played, sound)
    and fades_quietly(state_of(before), scene, played.size)

  resting_is_exact(state_of(before), scene, played, state_of(after))
  early_fades_stay_quiet(state_of(before), scene, played.size)
}

spec fn are_placed(placed: [Tap], delays: [F64]) -> Bool {
  placed.size == delays.size and every index, tap in placed {
    tap.delay == from_samples(delays[index])
      and tap.target == tap.delay
      and tap.fade is none
      and tap.due_in == 0
  }
}
