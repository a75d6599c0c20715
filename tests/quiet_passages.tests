// Which quiet passages a waiting tap uses for its crossfade.
import random
import towerdelay { DelayLine, Settings }
import ./helpers {
  Timing, busy_line, delayed, murmur, murmur_settings, phrase, play, play_in_blocks, silence,
  time_fade,
}

test "a tap moves when the quiet reaches its tower, and not when the stage falls quiet" {
  (from, to) = each((200.0, 205.0), (205.0, 200.0))
  var line = busy_line([from], murmur_settings)
  line.move(0, to)

  // The oldest sample that the fade reads is 2 before the longer delay.
  expect time_fade(line, 0, murmur(18) + phrase(400)) == Timing { waits: 207, lasts: 10 }
}

test "a gap that's one frame too short is passed over" {
  var line = busy_line([200.0], murmur_settings)
  line.move(0, 205.0)
  expect time_fade(line, 0, murmur(17) + phrase(400)) is none
}

test "a drumbeat between the two delays is never skipped or played twice" {
  (from, to) = each((100.0, 200.0), (200.0, 100.0))
  var line = busy_line([from], murmur_settings)
  line.move(0, to)
  expect time_fade(line, 0, murmur(90) + phrase(1) + murmur(90) + phrase(400)) is none
}

test "a tower too near to see its whole fade ahead waits for that much quiet behind it" {
  var line = busy_line([1.0], murmur_settings)
  line.move(0, 6.0)
  expect time_fade(line, 0, murmur(100)) == Timing { waits: 17, lasts: 1 }
}

test "a crossfade in a gap leaves every loud sample exact" {
  mix = phrase(100) + silence(18) + phrase(500)
  var line = busy_line([200.0], murmur_settings)
  line.move(0, 205.0)
  played = play_in_blocks(edit line, mix, each(1, 50, 618))[0]
  expect played[200..309] == delayed(mix, 200)[200..309]
  expect played[309..] == delayed(mix, 205)[309..]
}

type Frames = Int where 1 <= it <= 60

// Every move here is large and no deadline comes, so the crowd should hear each loud sample just as
// it was played. The band may come back in any frame, and a move may come during a crossfade.
test "until a deadline, no loud sample is doubled, lost or faded" (crossfade: Frames, seed: u32) {
  farthest = 2 * crossfade
  rig = Settings { ..murmur_settings, largest_glide: 0s, crossfade: crossfade * 1ms }
  var rng = random.new(seed), line = DelayLine([1.0], rig)
  var mix = List<i32>(), played = List<i32>()
  for _ in 0..20 {
    verse = phrase(1 + rng.below(20)) + murmur(rng.below(4 * crossfade))
    for block in verse.chunks(1 + rng.below(verse.size)) {
      if rng.chance(0.5) { line.move(0, F64(1 + rng.below(farthest)), deadline: 1h) }
      played.extend(play(edit line, block)[0])
    }

    mix.extend(verse)
  }

  played.extend(play(edit line, silence(farthest))[0])
  expect played.filter(sample => sample > 100) == mix.filter(sample => sample > 100)
}

test "a move before the show begins is made at once" {
  var line = DelayLine([10.0], murmur_settings)
  line.move(0, 300.0)
  _ = play(edit line, silence(10))
  expect line.delay(0) == 300.0 and line.motion(0) == :steady
}
