// Changing the quiet level during the show.
import towerdelay { DelayLine, Motion, Settings, Tower }
import ./helpers {
  busy_line, expect_wait, hold, murmur, murmur_settings, music, noise, phrase, play, play_in_blocks,
  read_out, second,
}

const crowd = 38_000_000
const usual_level = 21_474_836
const raised_level = 68_000_000

test "a level that's at or over the crowd's lets a waiting tap use the gap between songs" {
  level = i32(each(raised_level, crowd))
  var line = busy_line([24_000.0], sample: music)
  line.move(0, 24_480.0)
  line.set_quiet_level(level)
  expect line.quiet_level() == level
  hold(edit line, music, second)
  expect_wait(edit line, 24_482, crowd)
}

test "the gap is passed over if the level isn't set, or is just under the crowd's" {
  var line = busy_line([24_000.0], sample: music)
  line.move(0, 24_480.0)
  if each(true, false) { line.set_quiet_level(crowd - 1) }
  hold(edit line, music, second)
  hold(edit line, crowd, 5 * second)
  expect line.motion(0) == :waiting
}

test "the level can be raised in the middle of a gap" {
  var line = busy_line([24_000.0], sample: music)
  line.move(0, 24_480.0)
  hold(edit line, crowd, 2 * second)
  expect line.motion(0) == :waiting
  line.set_quiet_level(raised_level)
  hold(edit line, crowd, second)
  expect line.motion(0) == :steady and line.delay(0) == 24_480.0
}

test "once the level is lowered, the tap waits for the deadline that it had" {
  var line = busy_line([24_000.0], Settings { quiet_level: raised_level }, music)
  line.move(0, 24_480.0)
  hold(edit line, music, second)
  line.set_quiet_level(usual_level)
  hold(edit line, music, second)
  hold(edit line, crowd, 5 * second)
  expect_wait(edit line, 23 * second, music)
}

test "a crossfade that has begun goes on as it would have" {
  var line = busy_line([24_000.0], sample: music)
  line.move(0, 24_480.0, deadline: 0s)
  hold(edit line, music, 1000)
  var untouched = copy line
  line.set_quiet_level(0)
  for (frames, motion) in [(1399, Motion.crossfading), (1, Motion.steady)] {
    block = List.filled(frames, i32(music))
    expect play(edit line, block) == play(edit untouched, block)
    expect line.motion(0) == motion
  }
}

test "turning the knob doesn't disturb a steady tap or a gliding one" {
  var line = DelayLine([480.0, 1000.0])
  line.move(1, 1048.0)
  var untouched = copy line
  for index, block in noise(second).chunks(480) {
    line.set_quiet_level(if index % 2 == 0 { 0 } else { raised_level })
    expect play(edit line, block) == play(edit untouched, block)
  }

  expect line.motion(0) == :steady and line.motion(1) == :gliding
}

test "a negative level is refused, and any other is accepted" {
  var line = DelayLine([480.0])
  expect line.set_quiet_level(-1) fails :bad_setting(:quiet_level)
  expect line.quiet_level() == usual_level
  for level in [0, i32.max_value()] {
    line.set_quiet_level(level)
    expect line.quiet_level() == level
  }
}

test "the remembered readings are kept" {
  towers = [Tower { meters: 200.0 }]
  var line = DelayLine.for_towers(towers, celsius: 30.0, Settings { memory: 3 })
  read_out(edit line, towers, [30.0, 30.0])
  line.set_quiet_level(raised_level)
  expect line.target(0) != 27_506.0
  read_out(edit line, towers, [30.0])
  expect line.target(0) == 27_506.0
}

test "a level that's over the music for one block lets a waiting tap make its whole crossfade" {
  var line = busy_line([24_000.0], sample: music)
  line.move(0, 24_480.0)
  hold(edit line, music, 128)
  expect line.motion(0) == :waiting
  line.set_quiet_level(i32.max_value())
  hold(edit line, music, 128)
  line.set_quiet_level(usual_level)
  hold(edit line, music, 2271)
  expect line.motion(0) == :crossfading
  hold(edit line, music, 1)
  expect line.motion(0) == :steady and line.delay(0) == 24_480.0
}

test "a higher level counts the gap that's already on its way to the tower" {
  var line = busy_line([200.0], murmur_settings)
  line.move(0, 205.0)
  _ = play(edit line, List.filled(18, i32(101)) + List.filled(189, i32(102)))
  line.set_quiet_level(101)
  expect line.motion(0) == :waiting
  _ = play(edit line, [102])
  expect line.motion(0) == :crossfading
}

test "a lower level passes over a gap that's already on its way to the tower" {
  var line = busy_line([200.0], murmur_settings)
  line.move(0, 205.0)
  _ = play(edit line, List.filled(18, i32(100)) + phrase(189))
  line.set_quiet_level(99)
  _ = play(edit line, phrase(400))
  expect line.motion(0) == :waiting
}

test "a new level judges a passage that begins long before the longest delay" {
  (first_level, block_size) = (i32(each(0, 1000)), each(1, 256, 1000))
  rig = Settings { ..murmur_settings, crossfade: 2s, quiet_level: first_level }
  passage = 299 + 2000 + 3

  // The passage is complete with the next frame, or else a loud sample is its first.
  (quiet_frames, is_complete) = each((passage - 1, true), (passage - 2, false))
  var line = DelayLine([1.0], rig)
  _ = play(edit line, phrase(400) + murmur(quiet_frames))
  line.move(0, 300.0)
  line.set_quiet_level(100)

  // The shortened crossfade takes one frame, and the loud sound after that ends the gap.
  _ = play_in_blocks(edit line, murmur(1) + phrase(999), block_size)
  expect line.delay(0) == if is_complete { 300.0 } else { 1.0 }
}

test "a crossfade that began in a gap goes on once the gap no longer counts as quiet" {
  var line = busy_line([200.0], murmur_settings)
  line.move(0, 205.0)
  _ = play(edit line, murmur(210))
  expect line.motion(0) == :crossfading
  var untouched = copy line
  line.set_quiet_level(0)
  expect play(edit line, phrase(400)) == play(edit untouched, phrase(400))
}
