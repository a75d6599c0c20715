import random
import towerdelay { DelayLine, Settings }
import ./helpers { Timing, busy_line, delayed, play, play_in_blocks, silence, time_fade }

// At this rate, a millisecond is a sample.
const settings = Settings {
  sample_rate: 1000,
  longest_delay: 300ms,
  crossfade: 10ms,
  quiet_level: 100,
}

// Samples that rise from just over the quiet level, so that no two are alike.
fn phrase(frames: Size) -> List<i32> { List.filled_by(frames, k => i32(101 + k)) }

// Samples of both signs, up to the quiet level.
fn murmur(frames: Size) -> List<i32> { List.filled_by(frames, k => i32(k * 37 % 201 - 100)) }

test "a tap moves when the quiet reaches its tower, and not when the stage falls quiet" {
  (from, to) = each((200.0, 205.0), (205.0, 200.0))
  var line = busy_line([from], settings)
  line.move(0, to)

  // The oldest sample that the fade reads is 2 before the longer delay.
  expect time_fade(line, 0, murmur(18) + phrase(400)) == Timing { waits: 207, lasts: 10 }
}

test "a gap that's one frame too short is passed over" {
  var line = busy_line([200.0], settings)
  line.move(0, 205.0)
  expect time_fade(line, 0, murmur(17) + phrase(400)) is none
}

test "a drumbeat between the two delays is never skipped or played twice" {
  (from, to) = each((100.0, 200.0), (200.0, 100.0))
  var line = busy_line([from], settings)
  line.move(0, to)
  expect time_fade(line, 0, murmur(90) + phrase(1) + murmur(90) + phrase(400)) is none
}

test "a tower too near to see its whole fade ahead waits for that much quiet behind it" {
  var line = busy_line([1.0], settings)
  line.move(0, 6.0)
  expect time_fade(line, 0, murmur(100)) == Timing { waits: 17, lasts: 1 }
}

test "a crossfade in a gap leaves every loud sample exact" {
  mix = phrase(100) + silence(18) + phrase(500)
  var line = busy_line([200.0], settings)
  line.move(0, 205.0)
  played = play_in_blocks(edit line, mix, each(1, 50, 618))[0]
  expect played[200..309] == delayed(mix, 200)[200..309]
  expect played[309..] == delayed(mix, 205)[309..]
}

type Frames = Int where 1 <= it <= 60

// Every move here is large and no deadline comes, so the crowd should hear each loud sample just as
// it was played. The band may come back in any frame, and a move may come during a crossfade.
test "until a deadline, no loud sample is doubled, lost or faded" (crossfade: Frames, seed: u32) {
  farthest = 2 * crossfade
  rig = Settings { ..settings, largest_glide: 0s, crossfade: crossfade * 1ms }
  var rng = random.new(seed), line = DelayLine([1.0], rig)
  var mix = List<i32>(), played = List<i32>()
  for _ in 0..20 {
    verse = phrase(1 + rng.below(20)) + murmur(rng.below(4 * crossfade))
    for block in verse.chunks(1 + rng.below(verse.size)) {
      if rng.chance(0.5) { line.move(0, F64(1 + rng.below(farthest)), deadline: 1h) }
      played.extend(play(edit line, block)[0])
    }

    mix.extend(verse)
  }

  played.extend(play(edit line, silence(farthest))[0])
  expect played.filter(sample => sample > 100) == mix.filter(sample => sample > 100)
}

test "a move before the show begins is made at once" {
  var line = DelayLine([10.0], settings)
  line.move(0, 300.0)
  _ = play(edit line, silence(10))
  expect line.delay(0) == 300.0 and line.motion(0) == :steady
}

test "a higher level counts the gap that's already on its way to the tower" {
  var line = busy_line([200.0], settings)
  line.move(0, 205.0)
  _ = play(edit line, List.filled(18, i32(101)) + List.filled(189, i32(102)))
  line.set_quiet_level(101)
  expect line.motion(0) == :waiting
  _ = play(edit line, [102])
  expect line.motion(0) == :crossfading
}

test "a lower level passes over a gap that's already on its way to the tower" {
  var line = busy_line([200.0], settings)
  line.move(0, 205.0)
  _ = play(edit line, List.filled(18, i32(100)) + phrase(189))
  line.set_quiet_level(99)
  _ = play(edit line, phrase(400))
  expect line.motion(0) == :waiting
}

test "a new level judges a passage that begins long before the longest delay" {
  (first_level, block_size) = (i32(each(0, 1000)), each(1, 256, 1000))
  rig = Settings { ..settings, crossfade: 2s, quiet_level: first_level }
  passage = 299 + 2000 + 3

  // The passage is complete with the next frame, or else a loud sample is its first.
  (quiet_frames, is_complete) = each((passage - 1, true), (passage - 2, false))
  var line = DelayLine([1.0], rig)
  _ = play(edit line, phrase(400) + murmur(quiet_frames))
  line.move(0, 300.0)
  line.set_quiet_level(100)

  // The shortened crossfade takes one frame, and the loud sound after that ends the gap.
  _ = play_in_blocks(edit line, murmur(1) + phrase(999), block_size)
  expect line.delay(0) == if is_complete { 300.0 } else { 1.0 }
}

test "a crossfade that began in a gap goes on once the gap no longer counts as quiet" {
  var line = busy_line([200.0], settings)
  line.move(0, 205.0)
  _ = play(edit line, murmur(210))
  expect line.motion(0) == :crossfading
  var untouched = copy line
  line.set_quiet_level(0)
  expect play(edit line, phrase(400)) == play(edit untouched, phrase(400))
}
