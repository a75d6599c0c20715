// The terms that tie the real taps of core/tap.stet to the rules. Only claims use this.
import ../core/tap { Limits, Stretch, Tap }
import ./motion { Pace, TapState }
import ./sound { faded, sound_at }
import ./units { ticks_per_sample }

// The taps' limits are the same numbers that the rules move by.
pub spec fn limits_match(limits: Limits, pace: Pace) -> Bool {
  limits.glide_step == pace.glide_step
    and limits.largest_glide == pace.largest_glide
    and limits.fade_length == pace.fade_length
}

// A real tap, as the rules see it.
pub spec fn state_of(tap: Tap) -> TapState {
  (fade_length, fade_left, fading_from) = if tap.fade is some(fade) {
    (fade.length, fade.length - fade.done, fade.from)
  } else {
    (0, 0, 0)
  }

  TapState {
    delay: tap.delay,
    target: tap.target,
    due_in: tap.due_in,
    fade_length,
    fade_left,
    fading_from,
  }
}

// What a stretch plays in its frame k, which is the frame `now` of the mix.
pub spec fn sound_of(stretch: Stretch, k: Int, mix: [i32], now: Int) -> Int {
  match stretch {
    :steady(_, delay) => sound_at(mix, now, delay)
    :glide(_, from, step) => sound_at(mix, now, from + (k + 1) * step)
    :crossfade(_, fade, to) => faded(
      sound_at(mix, now, fade.from),
      sound_at(mix, now, to),
      max(1, min(fade.done + k + 1, fade.length)),
      fade.length,
    )
  }
}

pub spec fn rests_on_a_sample(tap: Tap) -> Bool {
  tap.delay == tap.target and tap.fade is none and tap.delay % ticks_per_sample == 0
}

// No delay that the tap plays, or is going to, is longer than this many ticks.
pub spec fn stays_within(tap: Tap, longest: Int) -> Bool {
  tap.delay <= longest
    and tap.target <= longest
    and if tap.fade is some(fade) { fade.from <= longest }
}

// The tap isn't in a crossfade of more than this many frames.
pub spec fn has_no_fade_over(tap: Tap, frames: Int) -> Bool {
  if tap.fade is some(fade) { fade.length <= frames }
}
