import towerdelay { DelayLine, Settings }
import ./helpers { delayed, noise, play, play_in_blocks }

// At this rate, a millisecond is a sample.
const settings = Settings { sample_rate: 1000, longest_delay: 300ms }

test "each tap plays silence, and then the mix at its own delay" {
  var line = DelayLine([1.0, 3.0], settings)
  expect play(edit line, [10, 20, 30, 40]) == [[0, 10, 20, 30], [0, 0, 0, 10]]
  expect play(edit line, [50, 60]) == [[40, 50], [20, 30]]
}

test "whole-sample taps are exact as the ring wraps, in blocks of any size" {
  mix = noise(2000)
  var line = DelayLine([1.0, 256.0, 300.0], settings)
  channels = play_in_blocks(edit line, mix, each(1, 7, 255, 256, 257, 2000))
  expect channels == [delayed(mix, 1), delayed(mix, 256), delayed(mix, 300)]
}

test "a tap may lie between samples" {
  var line = DelayLine([2.5], settings)
  expect line.delay(0) == 2.5
  expect play(edit line, [1600, 0, 0, 0, 0, 0]) == [[0, -100, 900, 900, -100, 0]]
}

test "a line may have no taps, and a block no frames" {
  var no_taps = DelayLine([], settings), one_tap = DelayLine([1.0], settings)
  expect play(edit no_taps, [1, 2, 3]).is_empty()
  expect play(edit one_tap, [])[0].is_empty()
}

test "a delay that would read unwritten or overwritten sound is refused" {
  bad = each(0.0, 0.99, -1.0, 300.01, 1e300, 0.0 / 0.0)
  expect DelayLine([5.0, bad], settings) fails :delay_out_of_range(1)
}

test "a bad sample rate is refused" {
  expect DelayLine([], Settings { sample_rate: each(0, -1) }) fails :bad_setting(:sample_rate)
}

test "a ring that's too short or too long is refused" {
  longest_delay = each(0s, -1s, 20us, 6m, Duration.from_seconds(Int.max_value()))
  expect DelayLine([], Settings { longest_delay }) fails :bad_setting(:longest_delay)
}
