// What a tap plays while it isn't moving.
import towerdelay { DelayLine }
import ./helpers { delayed, noise, one_kilohertz, play, play_in_blocks }

test "each tap plays silence, and then the mix at its own delay" {
  var line = DelayLine([1.0, 3.0], one_kilohertz)
  expect play(edit line, [10, 20, 30, 40]) == [[0, 10, 20, 30], [0, 0, 0, 10]]
  expect play(edit line, [50, 60]) == [[40, 50], [20, 30]]
}

test "whole-sample taps are exact as the ring wraps, in blocks of any size" {
  mix = noise(2000)
  var line = DelayLine([1.0, 256.0, 300.0], one_kilohertz)
  channels = play_in_blocks(edit line, mix, each(1, 7, 255, 256, 257, 2000))
  expect channels == [delayed(mix, 1), delayed(mix, 256), delayed(mix, 300)]
}

test "a tap may lie between samples" {
  var line = DelayLine([2.5], one_kilohertz)
  expect line.delay(0) == 2.5
  expect play(edit line, [1600, 0, 0, 0, 0, 0]) == [[0, -100, 900, 900, -100, 0]]
}

test "a line may have no taps, and a block no frames" {
  var no_taps = DelayLine([], one_kilohertz), one_tap = DelayLine([1.0], one_kilohertz)
  expect play(edit no_taps, [1, 2, 3]).is_empty()
  expect play(edit one_tap, [])[0].is_empty()
}
