import random { Rng }
import towerdelay { DelayLine, Reading, Settings, Tower }

// The frames in a second, on the default settings.
pub const second = 48_000

// Two samples that are over the default quiet level: one at full scale, and one at about half.
pub const loud = i32.max_value()
pub const music = 1_000_000_000

// At this rate, a millisecond is a sample.
pub const one_kilohertz = Settings { sample_rate: 1000, longest_delay: 300ms }

pub const one_tower = [Tower { meters: 200.0 }]
pub const two_towers = [Tower { meters: 50.0 }, Tower { meters: 200.0, offset: 10ms }]

// Plays one block, and returns what each tap played.
pub fn play(edit line: DelayLine, mix: [i32]) -> List<List<i32>> {
  var out = List.filled(line.tap_count() * mix.size, i32(0))
  line.process(mix, edit out)
  List.filled_by(line.tap_count(), tap => copy out[tap * mix.size..(tap + 1) * mix.size])
}

pub fn play_in_blocks(edit line: DelayLine, mix: [i32], block_size: Size) -> List<List<i32>> {
  var channels = List.filled(line.tap_count(), List<i32>())
  for block in mix.chunks(block_size) {
    for tap, played in play(edit line, block) { channels[tap].extend(played) }
  }

  channels
}

pub fn silence(frames: Size) -> List<i32> { List.filled(frames, i32(0)) }

// Full-scale white noise.
pub fn noise(frames: Size) -> List<i32> {
  var rng = random.new(frames)
  List.filled_by(frames, _ => i32.wrap(rng.next()))
}

// Noise that is no further from 0 than `peak`.
pub fn any_sound(edit rng: Rng, frames: Size, peak: Int) -> List<i32> {
  List.filled_by(frames, _ => i32(rng.below(2 * peak + 1) - peak))
}

// On these settings, a murmur is just quiet enough, and a phrase is just too loud.
pub const murmur_settings = Settings { ..one_kilohertz, crossfade: 10ms, quiet_level: 100 }

// Samples of both signs, up to the quiet level.
pub fn murmur(frames: Size) -> List<i32> { List.filled_by(frames, k => i32(k * 37 % 201 - 100)) }

// Samples that rise from just over the quiet level, so that no two are alike.
pub fn phrase(frames: Size) -> List<i32> { List.filled_by(frames, k => i32(101 + k)) }

pub fn delayed(mix: [i32], samples: Size) -> List<i32> { copy (silence(samples) + mix)[..mix.size] }

// A signal that rises by 1,000 in each frame, so that a tap's output shows where the tap is.
pub fn ramp(frames: Size) -> List<i32> { List.filled_by(frames, frame => i32(1000 * frame)) }

// Plays the same sample over and over, and drops what the taps play.
pub fn hold(edit line: DelayLine, level: i32, frames: Size) {
  block = List.filled(4096, level)
  var out = List.filled(line.tap_count() * block.size, i32(0))
  for start in 0..frames by block.size {
    size = min(block.size, frames - start)
    line.process(block[..size], edit out[..line.tap_count() * size])
  }
}

// A line whose towers are placed for 30 °C.
pub fn line_for(towers: [Tower], memory: Int) -> DelayLine {
  DelayLine.for_towers(towers, celsius: 30.0, Settings { memory })
}

// A line in the middle of a song, which has played this sample for a second.
pub fn busy_line(delays: [F64], settings: Settings = Settings {}, sample: i32 = loud) -> DelayLine {
  var line = DelayLine(delays, settings)
  hold(edit line, sample, settings.sample_rate)
  line
}

// Plays this sample, and checks that the taps wait for just this many frames, and begin to
// crossfade in the next. That's all of the taps, unless one is named.
pub fn expect_wait(edit line: DelayLine, frames: Size, sample: i32 = loud, only_tap: Size? = none) {
  taps = if only_tap is some(tap) {
    List.filled(1, tap)
  } else {
    List.filled_by(line.tap_count(), tap => Size(tap))
  }

  delays = taps.map(tap => line.delay(tap))
  hold(edit line, sample, frames)
  for index, tap in taps {
    expect line.motion(tap) == :waiting and line.delay(tap) == delays[index]
  }

  hold(edit line, sample, 1)
  for tap in taps {
    expect line.motion(tap) == :crossfading and line.delay(tap) == line.target(tap)
  }
}

// How many frames a tap waits before its crossfade, and how many the crossfade lasts.
pub data Timing { waits: Int, lasts: Int }

// Plays the mix on a copy of the line, a frame at a time, and times a waiting tap's crossfade.
// Returns none if it never begins.
pub fn time_fade(take line: DelayLine, tap: Size, mix: [i32]) -> Timing? {
  before = line.delay(tap)
  var timing = Timing { waits: 0, lasts: 0 }
  for sample in mix {
    _ = play(edit line, [sample])
    if line.delay(tap) == before {
      expect line.motion(tap) == :waiting
      timing.waits += 1
    } else {
      timing.lasts += 1
      if line.motion(tap) != :crossfading { return timing }
    }
  }

  expect timing.lasts == 0
  none
}

pub fn targets(line: DelayLine) -> List<F64> {
  List.filled_by(line.tap_count(), tap => line.target(tap))
}

// Follows readings of dry, still air.
pub fn read_out(edit line: DelayLine, towers: [Tower], temperatures: [F64]) {
  for celsius in temperatures { line.follow(towers, Reading { celsius }) }
}
