// Drawn shows at real sample rates, on rings of many chunks, beside the plain taps.
import random { Rng }
import towerdelay { Motion, Settings, Tower }
import ./helpers { any_sound, loud }
import ./pair { Pair }

// About this many frames, and seldom a whole number of them.
fn lasting(frames: Int, sample_rate: Int) -> Duration {
  (frames * 1_000_000).ceil_div(sample_rate) * 1us
}

test "a line that follows the air plays what the plain taps do, at any rate" (seed: u32) {
  set_time_limit(120s)
  var rng = random.new(seed)
  sample_rate = [8000, 22_050, 44_100, 48_000, 96_000, 192_000][rng.below(6)]
  longest = 200 + rng.below(1300)
  settings = Settings {
    sample_rate,
    longest_delay: lasting(longest, sample_rate),
    glide_ppm: [250, 10_000, 1 + rng.below(999_999)][rng.below(3)],
    largest_glide: lasting(rng.below(12), sample_rate),
    crossfade: lasting(1 + rng.below(600), sample_rate),
    quiet_level: i32(rng.below(1 << 25)),
  }

  // Sound is never slower here than 300 m/s, so each tower fits in the ring.
  reach = 300.0 * F64(longest - 20) / F64(sample_rate)
  towers = List.filled_by(6, _ => Tower {
    meters: reach * rng.float(),
    offset: lasting(1 + rng.below(10), sample_rate),
  })

  var pair = Pair(List.filled(towers.size, F64(longest)), settings)
  for _ in 0..16 {
    deadline = lasting(rng.below(2000), sample_rate)
    match rng.below(4) {
      0 | 1 => pair.align(towers, celsius: 15.0 + 20.0 * rng.float(), deadline)
      2 => pair.move(rng.below(towers.size), F64([1, longest][rng.below(2)]), deadline)
      else => {}
    }

    peak = if rng.chance(0.5) { settings.quiet_level } else { i32.max_value() }
    frames = rng.below(if rng.chance(0.3) { 1200 } else { 200 })
    pair.play(any_sound(edit rng, frames, peak))
  }
}

fn motions(pair: Pair) -> List<Motion> {
  List.filled_by(pair.line.tap_count(), tap => pair.line.motion(tap))
}

test "an evening on the default settings plays what the plain taps do" {
  set_time_limit(120s)
  sample_rate = each(44_100, 96_000)
  settings = Settings { sample_rate }
  towers = [20.0, 45.0, 150.0, 300.0, 640.0].map(meters => Tower { meters, offset: 10ms })
  tenth = sample_rate / 10
  var rng = random.new(1), pair = Pair(List.filled(towers.size, 1.0), settings)

  // The towers are placed in the silence before the show.
  pair.align(towers, celsius: 32.0, deadline: 1h)
  pair.play(any_sound(edit rng, tenth, 0))
  pair.play(any_sound(edit rng, 20 * tenth, loud))
  expect motions(pair) == [:steady, :steady, :steady, :steady, :steady]

  // A gap in the music reaches two of the far towers in time, but the last one's deadline is first.
  pair.align(towers, celsius: 24.0, deadline: 1.5s)
  pair.play(any_sound(edit rng, 2 * tenth, settings.quiet_level))
  expect motions(pair) == [:gliding, :gliding, :waiting, :waiting, :waiting]
  pair.play(any_sound(edit rng, 13 * tenth, loud))
  expect motions(pair) == [:gliding, :gliding, :steady, :steady, :waiting]
  pair.play(any_sound(edit rng, 1, loud))
  expect pair.line.motion(4) == :crossfading
  pair.play(any_sound(edit rng, tenth, loud))
}
