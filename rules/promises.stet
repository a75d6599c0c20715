// What the frame-by-frame rules come to over a whole block. `process` claims these in the caller's
// own terms, so a slip in rules/motion.stet that would harm a show is caught too.
import ./motion { Scene, TapState, is_in_range }
import ./sound { sample_at }
import ./stretches { holding }
import ./units { ticks_per_sample }

pub proof fn resting_is_exact(tap: TapState, scene: Scene, out: [i32], end: TapState) {
  require is_in_range(tap, scene) and tap.performs(scene, out, end)
  claim if tap.gap() == 0 and tap.fade_left == 0 and tap.delay % ticks_per_sample == 0 {
    end == tap.older_by(out.size) and every k in 0..out.size {
      out[k] == sample_at(scene.mix, scene.now + k - tap.delay / ticks_per_sample)
    }
  }

  if tap.gap() == 0 and tap.fade_left == 0 { holding(tap, scene, out.size) }
}
