// How a tap makes a small correction.
import towerdelay { DelayLine, Settings }
import ./helpers { delayed, noise, one_kilohertz, play, play_in_blocks, ramp }

// A tap glides an eighth of a sample in each frame.
const settings = Settings { ..one_kilohertz, glide_ppm: 125_000 }

// Moves a tap from 10 samples, and returns its delay in the next frames, in thousandths of a
// sample.
fn path_to(target: F64, frames: Size) -> List<Int> {
  mix = ramp(20 + frames)
  var line = DelayLine([10.0], settings)
  _ = play(edit line, mix[..20])
  line.move(0, target)
  played = play(edit line, mix[20..])[0]
  List.filled_by(frames, k => Int(mix[20 + k] - played[k]))
}

test "a tap glides at the limit, and stops on its target" {
  expect path_to(10.3, 5) == [10_125, 10_250, 10_300, 10_300, 10_300]
  expect path_to(9.7, 5) == [9875, 9750, 9700, 9700, 9700]
}

test "a glide is even where it crosses whole samples" {
  expect path_to(12.0, 16) == List.filled_by(16, k => 10_000 + 125 * (k + 1))
  expect path_to(8.0, 16) == List.filled_by(16, k => 10_000 - 125 * (k + 1))
}

test "a tap is exact again after a glide, even to either end of the ring" {
  mix = noise(1000)
  var line = DelayLine([2.5, 298.3], settings)
  line.move(0, 1.0)
  line.move(1, 300.0)
  channels = play_in_blocks(edit line, mix, each(1, 256, 1000))
  expect channels[0][20..] == delayed(mix, 1)[20..]
  expect channels[1][320..] == delayed(mix, 300)[320..]
}

test "a glide turns around from where it has got to" {
  var line = DelayLine([10.0], settings)
  line.move(0, 11.0)
  _ = play(edit line, noise(4))
  expect line.delay(0) == 10.5 and line.target(0) == 11.0 and line.motion(0) == :gliding
  line.move(0, 10.25)
  _ = play(edit line, noise(2))
  expect line.delay(0) == 10.25 and line.motion(0) == :steady
}

test "the slowest glide stays within its limit" {
  var line = DelayLine([10.0], Settings { glide_ppm: 1 })
  line.move(0, 11.0)
  _ = play(edit line, noise(10_000))
  expect 10.0099 < line.delay(0) <= 10.01
}
