// Towers that are too near to see a full crossfade ahead, on the default settings at 48 kHz.
import towerdelay { DelayLine, Motion, Settings, Tower }
import ./helpers {
  Timing, busy_line, delayed, hold, loud, murmur, noise, play, play_in_blocks, silence, time_fade,
}

test "a near tower's crossfade is over before the band comes back" {
  (from, to) = each((480, 624), (624, 480))
  var line = busy_line([F64(from)])
  line.move(0, F64(to))
  mix = silence(2592) + noise(4000)
  expect time_fade(line, 0, mix) == Timing { waits: 2546, lasts: 480 }
  played = play_in_blocks(edit line, mix, each(1, 128, mix.size))[0]
  expect played[2546..2546 + 480] == silence(480)
  expect played[2546 + 480..] == delayed(mix, to)[2546 + 480..]
}

test "a near tower still needs a gap as long as a full crossfade and its jump" {
  (from, to) = each((480.0, 624.0), (624.0, 480.0))
  var line = busy_line([from])
  line.move(0, to)
  hold(edit line, 0, 2546)
  hold(edit line, loud, 4000)
  expect line.motion(0) == :waiting and line.delay(0) == from
}

test "a crossfade at its deadline keeps its full length" {
  var line = busy_line([480.0])
  line.move(0, 624.0, deadline: 1s)
  expect time_fade(line, 0, List.filled(51_000, loud)) == Timing { waits: 48_000, lasts: 2400 }
}

test "quiet that's found just as the deadline comes doesn't shorten the crossfade" {
  // These deadlines are 2,546 and 2,547 frames.
  (deadline, lasts) = each((53_042us, 2400), (53_063us, 480))
  var line = busy_line([480.0])
  line.move(0, 624.0, deadline)
  expect time_fade(line, 0, silence(5000)) == Timing { waits: 2546, lasts }
}

test "a gentle crossfade is shortened to the whole samples in its shorter delay" {
  var line = busy_line([6400.5], Settings { crossfade: 500ms })
  line.move(0, 6200.25)
  mix = silence(24_300) + noise(7000)
  expect time_fade(line, 0, mix) == Timing { waits: 24_202, lasts: 6200 }
  expect play(edit line, mix)[0][24_202..24_202 + 6200] == silence(6200)
}

test "each tap goes by its own delays" {
  var line = busy_line([2400.0, 2399.9])
  line.move(0, 2600.0)
  line.move(1, 2600.0)
  expect time_fade(line, 0, silence(6000)) == Timing { waits: 2602, lasts: 2400 }
  expect time_fade(line, 1, silence(6000)) == Timing { waits: 2603, lasts: 2399 }
}

test "one align gives crossfades of several lengths" {
  // At 0 °C, these towers are 724.4, 1,448.8 and 7,244.2 samples away.
  towers = [5.0, 10.0, 50.0].map(meters => Tower { meters })
  var line = DelayLine(List.filled(towers.size, 4800.0))
  line.align(towers, celsius: 0.0)
  for tap, lasts in [724, 1448, 2400] {
    expect time_fade(line, tap, silence(2400)) == Timing { waits: 0, lasts }
  }
}

test "the nearest tap crossfades in one frame, unless it's already due" {
  (deadline, lasts) = each((30s, 1), (0s, 2400))
  var line = DelayLine([1.0])
  line.move(0, 200.0, deadline)
  expect time_fade(line, 0, silence(2400)) == Timing { waits: 0, lasts }
  hold(edit line, 0, lasts)
  expect line.motion(0) == :steady
}

test "a shortened crossfade sounds just as one whose setting is that length" {
  murmur = noise(2000).map(sample => sample / 200)
  var shortened = DelayLine([480.5]), short = DelayLine([480.5], Settings { crossfade: 10ms })
  expect play(edit shortened, murmur) == play(edit short, murmur)
  shortened.move(0, 624.25)
  short.move(0, 624.25, deadline: 0s)
  expect play(edit shortened, murmur) == play(edit short, murmur)
}

test "a later move doesn't change a crossfade's length, and is free to start as it ends" {
  (first_deadline, length) = each((30s, 480), (0s, 2400))
  (target, deadline, next) = each(
    (630.0, 30s, Motion.gliding),
    (100.0, 30s, Motion.crossfading),
    (9000.0, 0s, Motion.crossfading),
  )

  var line = DelayLine([480.0])
  line.move(0, 624.0, first_deadline)
  hold(edit line, 0, 10)
  line.move(0, target, deadline)
  hold(edit line, 0, length - 11)
  expect line.motion(0) == :crossfading
  hold(edit line, 0, 1)
  expect line.motion(0) != :crossfading and line.delay(0) == 624.0
  hold(edit line, 0, 1)
  expect line.motion(0) == next and line.delay(0) != 624.0
}
