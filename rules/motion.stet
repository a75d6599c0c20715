// How a tap should move. Only claims use this, and it shares no code with the real taps.
import ./passages { is_quiet }
import ./sound { faded, sound_at }
import ./units { ticks_per_sample }

// A line's settings, in ticks and frames.
pub spec data Pace { glide_step: Int, largest_glide: Int, fade_length: Int, quiet_level: Int }

pub spec data TapState {
  delay: Int,
  target: Int,
  due_in: Int,

  // The frames in a crossfade, how many of them are left, and the delay that's fading out. All are
  // 0 if there's no crossfade.
  fade_length: Int,
  fade_left: Int,
  fading_from: Int,
}

pub spec fn TapState.gap(self) -> Int { (@target - @delay).abs() }

pub spec fn TapState.is_large(self, pace: Pace) -> Bool { @gap() > pace.largest_glide }

// The tap just after it's asked to move, with a deadline that's some frames off.
pub spec fn TapState.aimed(self, target: Int, deadline: Int, pace: Pace) -> TapState {
  countdown = max(0, min(deadline, Int.max_value()))
  TapState {
    ..self,
    target,
    due_in: if @is_large(pace) { min(@due_in, countdown) } else { countdown },
  }
}

// A moment in a show: `now` is the frame in which `mix[now]` arrives.
pub spec data Scene { pace: Pace, mix: List<i32>, now: Int }

pub spec fn Scene.later(self, frames: Int) -> Scene { Scene { ..self, now: @now + frames } }

// From this state, the tap plays just `out`, and is then in the state `end`.
pub spec fn TapState.performs(self, scene: Scene, out: [i32], end: TapState) -> Bool {
  @after(scene, out.size) == end
    and every k in 0..out.size { out[k] == @after(scene, k).sound(scene.later(k)) }
}

// The tap once some frames have been played, one at a time.
pub spec fn TapState.after(self, scene: Scene, frames: Int) -> TapState {
  decreases frames

  if frames <= 0 { return self }
  @after(scene, frames - 1).entering(scene.later(frames - 1)).leaving()
}

// What the tap plays in one frame.
pub spec fn TapState.sound(self, scene: Scene) -> Int {
  tap = @entering(scene)
  length = tap.fade_length
  incoming = sound_at(scene.mix, scene.now, tap.delay)
  if not 1 <= tap.fade_left <= length <= 1 << 24 { return incoming }
  outgoing = sound_at(scene.mix, scene.now, tap.fading_from)
  faded(outgoing, incoming, length - tap.fade_left + 1, length)
}

// As a frame begins, a tap that isn't crossfading glides a step, or begins a crossfade, or waits.
pub spec fn TapState.entering(self, scene: Scene) -> TapState {
  if @fade_left > 0 { return self }
  if not @is_large(scene.pace) {
    step = max(-scene.pace.glide_step, min(@target - @delay, scene.pace.glide_step))
    return TapState { ..self, delay: @delay + step }
  }

  if @due_in > 0 and not @finds_quiet(scene) { return self }
  length = @next_fade_length(scene.pace)
  TapState { ..self, delay: @target, fade_length: length, fade_left: length, fading_from: @delay }
}

// How long a crossfade would last if it began now. Before its deadline, it has no more frames than
// either of its delays has whole samples.
pub spec fn TapState.next_fade_length(self, pace: Pace) -> Int {
  if @due_in <= 0 { return pace.fade_length }
  min(pace.fade_length, min(@delay / ticks_per_sample, @target / ticks_per_sample))
}

// As a frame ends, both counts go down.
pub spec fn TapState.leaving(self) -> TapState { @after_fading(1).older_by(1) }

// The tap once its deadline is this many frames nearer.
pub spec fn TapState.older_by(self, frames: Int) -> TapState {
  TapState { ..self, due_in: max(@due_in - frames, 0) }
}

// The tap once this many more frames of any crossfade have been played.
pub spec fn TapState.after_fading(self, frames: Int) -> TapState {
  if frames < @fade_left { return TapState { ..self, fade_left: @fade_left - frames } }
  TapState { ..self, fade_length: 0, fade_left: 0, fading_from: 0 }
}

// One quiet passage covers all that a full crossfade would read, and all that lies between.
pub spec fn TapState.finds_quiet(self, scene: Scene) -> Bool {
  (first, last) = @passage(scene)
  is_quiet(scene.mix, first, last, scene.pace.quiet_level)
}

// The first and last frames that a full crossfade would read if it began now. If that runs past the
// present, the passage is taken from as much earlier.
pub spec fn TapState.passage(self, scene: Scene) -> (Int, Int) {
  // `fades_quietly` would catch a passage that's too short. This catches one that's too long, or
  // that ends in the future.
  spec jump = (@target / ticks_per_sample - @delay / ticks_per_sample).abs()
  claim result.1 - result.0 + 1 == scene.pace.fade_length + jump + 3 and result.1 <= scene.now

  first = scene.now - max(@delay, @target) / ticks_per_sample - 2
  last = scene.now + scene.pace.fade_length - min(@delay, @target) / ticks_per_sample
  unseen = max(last - scene.now, 0)
  (first - unseen, last - unseen)
}

// What's true of every real tap, and of every real line's settings.
pub spec fn is_in_range(tap: TapState, scene: Scene) -> Bool {
  scene.pace.glide_step > 0
    and scene.pace.largest_glide >= 0
    and 1 <= scene.pace.fade_length <= 1 << 24
    and scene.pace.quiet_level >= 0
    and ticks_per_sample <= tap.delay <= ticks_per_sample << 24
    and ticks_per_sample <= tap.target <= ticks_per_sample << 24
    and tap.due_in >= 0
    and 0 <= tap.fade_left <= tap.fade_length <= scene.pace.fade_length
    and if tap.fade_left > 0 {
      tap.fading_from >= ticks_per_sample
    } else {
      tap.fading_from == 0 and tap.fade_length == 0
    }
}
