// What the frame-by-frame rules come to over a whole block. `process` claims these in the caller's
// own terms, so a slip in rules/motion.stet that would harm a show is caught too.
import ./motion { Scene, TapState, is_in_range }
import ./passages { is_quiet }
import ./sound { sample_at }
import ./stretches { holding }
import ./units { ticks_per_sample }

pub proof fn resting_is_exact(tap: TapState, scene: Scene, out: [i32], end: TapState) {
  require is_in_range(tap, scene) and tap.performs(scene, out, end)
  claim if tap.gap() == 0 and tap.fade_left == 0 and tap.delay % ticks_per_sample == 0 {
    end == tap.older_by(out.size) and every k in 0..out.size {
      out[k] == sample_at(scene.mix, scene.now + k - tap.delay / ticks_per_sample)
    }
  }

  if tap.gap() == 0 and tap.fade_left == 0 { holding(tap, scene, out.size) }
}

pub proof fn time_passes(tap: TapState, scene: Scene, frames: Int) {
  spec end = tap.after(scene, frames)

  require is_in_range(tap, scene) and frames >= 0

  claim is_in_range(end, scene)
    and end.target == tap.target
    and end.due_in == max(tap.due_in - frames, 0)

  decreases frames

  if frames > 0 { time_passes(tap, scene, frames - 1) }
}

// Once any crossfade has ended, a small correction takes a full step in each frame until it's made.
pub proof fn small_corrections_glide(tap: TapState, scene: Scene, frames: Int) {
  spec end = tap.after(scene, frames)
  spec moved = min(max(frames - tap.fade_left, 0) * scene.pace.glide_step, tap.gap())

  require is_in_range(tap, scene) and frames >= 0 and not tap.is_large(scene.pace)

  claim end.delay == tap.delay + if tap.target > tap.delay { moved } else { -moved }
  claim end.fade_left == max(tap.fade_left - frames, 0)

  decreases frames

  if frames > 0 {
    small_corrections_glide(tap, scene, frames - 1)
    time_passes(tap, scene, frames - 1)
  }
}

pub proof fn large_corrections_wait(tap: TapState, scene: Scene, frames: Int) {
  spec end = tap.after(scene, frames)

  require is_in_range(tap, scene) and frames >= 0 and tap.is_large(scene.pace)

  claim end.delay == tap.target
    or (end.delay == tap.delay and end.fade_left == max(tap.fade_left - frames, 0))
  claim if frames > max(tap.due_in, tap.fade_left) { end.delay == tap.target }
  claim if frames <= tap.due_in and is_busy(tap, scene, frames) { end.delay == tap.delay }

  decreases frames

  if frames > 0 {
    large_corrections_wait(tap, scene, frames - 1)
    time_passes(tap, scene, frames - 1)
  }
}

// There's no good moment for this tap's crossfade in the next frames.
pub spec fn is_busy(tap: TapState, scene: Scene, frames: Int) -> Bool {
  every k in 0..frames { would_cut_in(tap, scene.later(k)) }
}

// A full crossfade that began now would play, skip or repeat a loud sample that has already
// arrived.
spec fn would_cut_in(tap: TapState, scene: Scene) -> Bool {
  oldest = scene.now - max(tap.delay, tap.target) / ticks_per_sample
  newest = scene.now + scene.pace.fade_length - 1 - min(tap.delay, tap.target) / ticks_per_sample
  any frame in oldest..min(newest, scene.now) + 1 {
    sample_at(scene.mix, frame).abs() > scene.pace.quiet_level
  }
}

pub proof fn early_fades_stay_quiet(tap: TapState, scene: Scene, frames: Int) {
  require is_in_range(tap, scene)
  claim fades_quietly(tap, scene, frames)

  prove every k in 0..min(frames, tap.due_in) {
    begins_no_loud_fade(tap.after(scene, k), scene.later(k))
  } by {
    time_passes(tap, scene, k)
  }
}

// No crossfade that begins in the next frames, and before its deadline, meets any loud sound.
pub spec fn fades_quietly(tap: TapState, scene: Scene, frames: Int) -> Bool {
  every k in 0..min(frames, tap.due_in) { begins_no_loud_fade(tap.after(scene, k), scene.later(k)) }
}

// If a crossfade begins now, all that it will play, skip or repeat is quiet, as are the neighbors
// that interpolation reads. All of that has arrived, so it doesn't matter what the band does next.
spec fn begins_no_loud_fade(tap: TapState, scene: Scene) -> Bool {
  begun = tap.entering(scene)
  last_frame = scene.now + begun.fade_left - 1
  oldest = scene.now - max(begun.fading_from, begun.delay) / ticks_per_sample - 2
  newest = last_frame - min(begun.fading_from, begun.delay) / ticks_per_sample + 1
  if tap.fade_left == 0 and begun.fade_left > 0 {
    newest <= scene.now and is_quiet(scene.mix, oldest, newest, scene.pace.quiet_level)
  }
}
