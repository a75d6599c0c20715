// Drawn shows of moves and quiet levels on a small ring, beside the plain taps or a second line.
import random
import towerdelay { DelayLine, Settings }
import ./helpers { any_sound, play, play_in_blocks }
import ./pair { Pair }

const tap_count = 3
const longest = 40
const quiet_level = 1000

type Gap = Int where 0 <= it <= 6
type FadeLength = Int where 1 <= it <= 300
type BlockSize = Int where 1 <= it <= 300
type Ppm = Int where 0 < it < 1_000_000

// At a sample rate of 1,000, so that a millisecond is a frame.
data Rig { glide_ppm: Ppm, largest_glide: Gap, crossfade: FadeLength }

type Step = play(List<i32>) | move(tap: Size, samples: F64, deadline: Int)

fn Rig.settings(self) -> Settings {
  Settings {
    sample_rate: 1000,
    longest_delay: longest * 1ms,
    glide_ppm: @glide_ppm,
    largest_glide: @largest_glide * 1ms,
    crossfade: @crossfade * 1ms,
    quiet_level,
  }
}

fn Rig.line(self) -> DelayLine { DelayLine(List.filled(tap_count, 20.0), @settings()) }

// Loud and quiet passages, with moves between them. The moves favor whole samples, and the two ends
// of the ring.
fn any_show(seed: u32) -> List<Step> {
  var rng = random.new(seed), steps = List<Step>()
  for _ in 0..24 {
    for _ in 0..rng.below(3) {
      samples = match rng.below(6) {
        0 => 1.0
        1 => F64(longest)
        2 => F64(18 + rng.below(5))
        3 => 17.0 + F64(rng.below(6 * 1024)) / 1024.0
        else => 1.0 + F64(rng.below((longest - 1) * 1024)) / 1024.0
      }

      steps.push(:move(rng.below(tap_count), samples, rng.below(200)))
    }

    frames = rng.below(if rng.chance(0.15) { 400 } else { 40 })
    peak = if rng.chance(0.5) { quiet_level } else { Int(i32.max_value()) }
    steps.push(:play(any_sound(edit rng, frames, peak)))
  }

  steps
}

test "the line plays what the plain taps do" (rig: Rig, seed: u32) {
  var pair = Pair(List.filled(tap_count, 20.0), rig.settings())
  for step in any_show(seed) {
    match step {
      :move(tap, samples, deadline) => pair.move(tap, samples, deadline * 1ms)
      :play(block) => pair.play(block)
    }
  }
}

test "the size of the blocks makes no difference, to the bit" (
  rig: Rig,
  seed: u32,
  size: BlockSize,
) {
  var whole = rig.line(), cut = rig.line()
  for step in any_show(seed) {
    match step {
      :move(tap, samples, deadline) => {
        whole.move(tap, samples, deadline * 1ms)
        cut.move(tap, samples, deadline * 1ms)
      }
      :play(block) => expect play(edit whole, block) == play_in_blocks(edit cut, block, size)
    }
  }
}

// From a level that's refused to one at which all of a show is quiet. Some are just under the peak
// of its quiet passages, so that they cut those into pieces.
const levels: List<i32> = [-1, 0, quiet_level - 50, quiet_level - 5, quiet_level, i32.max_value()]

test "the line plays what the plain taps do as the quiet level is turned" (rig: Rig, seed: u32) {
  var pair = Pair(List.filled(tap_count, 20.0), rig.settings()), knob = random.new(~seed)
  for step in any_show(seed) {
    while knob.chance(0.4) { pair.set_quiet_level(levels[knob.below(levels.size)]) }
    match step {
      :move(tap, samples, deadline) => pair.move(tap, samples, deadline * 1ms)
      :play(block) => pair.play(block)
    }
  }
}

// Takes the same step on both lines, which have to play and do just the same.
fn step_alike(edit one: DelayLine, edit other: DelayLine, step: Step) {
  match step {
    :move(tap, samples, deadline) => {
      one.move(tap, samples, deadline * 1ms)
      other.move(tap, samples, deadline * 1ms)
    }
    :play(block) => expect play(edit one, block) == play(edit other, block)
  }

  for tap in 0..tap_count {
    expect one.motion(tap) == other.motion(tap) and one.delay(tap) == other.delay(tap)
  }
}

test "the same level, or a turn there and back, changes nothing" (rig: Rig, seed: u32) {
  by_way_of = i32(each(quiet_level, 0, Int(i32.max_value())))
  var untouched = rig.line(), turned = rig.line()
  for step in any_show(seed) {
    turned.set_quiet_level(by_way_of)
    turned.set_quiet_level(quiet_level)
    step_alike(edit untouched, edit turned, step)
  }
}

test "a level that's set before the first block is as good as the setting" (rig: Rig, seed: u32) {
  first = Settings { ..rig.settings(), quiet_level: each(0, i32.max_value()) }
  var made = rig.line(), set = DelayLine(List.filled(tap_count, 20.0), first)
  set.set_quiet_level(quiet_level)
  for step in any_show(seed) { step_alike(edit made, edit set, step) }
}
