// How a tap should move. Only claims use this, and it shares no code with the real taps.

// A line's settings, in ticks and frames.
pub spec data Pace { glide_step: Int, largest_glide: Int, fade_length: Int, quiet_level: Int }

pub spec data TapState {
  delay: Int,
  target: Int,
  due_in: Int,

  // The frames that are left of a crossfade, and the delay that's fading out. Both are 0 if there's
  // no crossfade.
  fade_left: Int,
  fading_from: Int,
}

pub spec fn TapState.gap(self) -> Int { (@target - @delay).abs() }

pub spec fn TapState.is_large(self, pace: Pace) -> Bool { @gap() > pace.largest_glide }

// The tap just after it's asked to move, with a deadline that's some frames off.
pub spec fn TapState.aimed(self, target: Int, deadline: Int, pace: Pace) -> TapState {
  countdown = max(0, min(deadline, Int.max_value()))
  TapState {
    ..self,
    target,
    due_in: if @is_large(pace) { min(@due_in, countdown) } else { countdown },
  }
}
