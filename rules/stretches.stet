// The real taps work on many frames at a time. These lemmas say what the frame-by-frame rules come
// to over such a stretch.
import ./motion { Scene, TapState, is_in_range }
import ./passages { quiet_run, run_shows_quiet }
import ./sound { faded, sound_at }

// How many more quiet frames the tap's passage needs.
pub spec fn shortfall(tap: TapState, scene: Scene) -> Int {
  (first, last) = tap.passage(scene)
  last - first + 1 - quiet_run(scene.mix, last, scene.pace.quiet_level)
}

// A run grows by at most one in each frame, so no quiet passage is missed by waiting that long.
pub proof fn quiet_takes_its_time(tap: TapState, scene: Scene, frames: Int) {
  require is_in_range(tap, scene) and frames >= 0
  claim shortfall(tap, scene.later(frames)) >= shortfall(tap, scene) - frames
  claim tap.finds_quiet(scene.later(frames)) == (shortfall(tap, scene.later(frames)) <= 0)
  decreases frames

  (first, last) = tap.passage(scene.later(frames))
  run_shows_quiet(scene.mix, first, last, scene.pace.quiet_level)
  if frames > 0 { quiet_takes_its_time(tap, scene, frames - 1) }
}

pub proof fn holding(tap: TapState, scene: Scene, frames: Int) {
  require is_in_range(tap, scene) and frames >= 0 and tap.fade_left == 0
  require tap.gap() == 0
    or (tap.is_large(scene.pace) and frames <= min(tap.due_in, shortfall(tap, scene)))
  claim tap.after(scene, frames) == tap.older_by(frames)
  claim every k in 0..frames {
    tap.after(scene, k).sound(scene.later(k)) == sound_at(scene.mix, scene.now + k, tap.delay)
  }

  decreases frames

  if frames > 0 {
    holding(tap, scene, frames - 1)
    quiet_takes_its_time(tap, scene, frames - 1)
  }
}

pub proof fn gliding(tap: TapState, scene: Scene, frames: Int, step: Int) {
  require is_in_range(tap, scene)
    and frames >= 0
    and tap.fade_left == 0
    and not tap.is_large(scene.pace)
  require step == max(-scene.pace.glide_step, min(tap.target - tap.delay, scene.pace.glide_step))
  require step != 0 and (frames * step).abs() <= tap.gap()
  claim tap.after(scene, frames)
    == TapState { ..tap.older_by(frames), delay: tap.delay + frames * step }
  claim every k in 0..frames {
    tap.after(scene, k).sound(scene.later(k))
      == sound_at(scene.mix, scene.now + k, tap.delay + (k + 1) * step)
  }

  decreases frames

  if frames > 0 {
    gliding(tap, scene, frames - 1, step)
    before = tap.after(scene, frames - 1)
    prove before.entering(scene.later(frames - 1))
      == TapState { ..before, delay: tap.delay + frames * step }
  }
}

pub proof fn crossfading(tap: TapState, scene: Scene, frames: Int) {
  spec first = tap.entering(scene)

  require is_in_range(tap, scene) and 1 <= frames <= first.fade_left

  claim tap.after(scene, frames) == first.after_fading(frames).older_by(frames)
  claim every k in 0..frames {
    tap.after(scene, k).sound(scene.later(k)) == faded(
      sound_at(scene.mix, scene.now + k, first.fading_from),
      sound_at(scene.mix, scene.now + k, first.delay),
      first.fade_length - first.fade_left + k + 1,
      first.fade_length,
    )
  }

  decreases frames

  if frames > 1 { crossfading(tap, scene, frames - 1) }
}
