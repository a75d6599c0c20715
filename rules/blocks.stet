// Lemmas about playing a show in pieces.
import ./motion { Scene, TapState, is_in_range }

pub proof fn frames_add_up(tap: TapState, scene: Scene, first: Int, second: Int) {
  require first >= 0 and second >= 0
  claim tap.after(scene, first + second)
    == tap.after(scene, first).after(scene.later(first), second)
  decreases second

  if second > 0 { frames_add_up(tap, scene, first, second - 1) }
}

// Playing up to `cut`, and then on from there, is playing the whole.
pub proof fn parts_join(
  tap: TapState,
  scene: Scene,
  out: [i32],
  cut: Int,
  at_cut: TapState,
  end: TapState,
) {
  require 0 <= cut <= out.size
  require tap.performs(scene, out[..cut], at_cut)
    and at_cut.performs(scene.later(cut), out[cut..], end)
  claim tap.performs(scene, out, end)

  frames_add_up(tap, scene, cut, out.size - cut)
  prove every k in cut..out.size { out[k] == tap.after(scene, k).sound(scene.later(k)) } by {
    frames_add_up(tap, scene, cut, k - cut)
  }
}

// Nothing that a tap does or plays depends on sound that hasn't arrived yet.
pub proof fn later_sound_is_unread(tap: TapState, scene: Scene, later: [i32], frames: Int) {
  spec longer = Scene { ..scene, mix: scene.mix + later }

  require is_in_range(tap, scene) and frames >= 0 and scene.now + frames <= scene.mix.size

  claim tap.after(longer, frames) == tap.after(scene, frames)
    and is_in_range(tap.after(scene, frames), scene)
  claim every k in 0..frames {
    tap.after(longer, k).sound(longer.later(k)) == tap.after(scene, k).sound(scene.later(k))
  }

  decreases frames

  if frames > 0 {
    later_sound_is_unread(tap, scene, later, frames - 1)
    frame_ignores_later_sound(tap.after(scene, frames - 1), scene.later(frames - 1), later)
  }
}

proof fn frame_ignores_later_sound(tap: TapState, scene: Scene, later: [i32]) {
  spec longer = Scene { ..scene, mix: scene.mix + later }

  require is_in_range(tap, scene) and scene.now < scene.mix.size

  claim tap.entering(longer) == tap.entering(scene) and tap.sound(longer) == tap.sound(scene)
  claim is_in_range(tap.entering(scene).leaving(), scene)

  prove tap.finds_quiet(longer) == tap.finds_quiet(scene)
}
