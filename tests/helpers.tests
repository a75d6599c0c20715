import random
import towerdelay { DelayLine, Reading, Tower }

// The frames in a second, on the default settings.
pub const second = 48_000

// A sample that's well over the default quiet level.
pub const music = 1_000_000_000

// Plays one block, and returns what each tap played.
pub fn play(edit line: DelayLine, mix: [i32]) -> List<List<i32>> {
  var out = List.filled(line.tap_count() * mix.size, i32(0))
  line.process(mix, edit out)
  List.filled_by(line.tap_count(), tap => copy out[tap * mix.size..(tap + 1) * mix.size])
}

pub fn play_in_blocks(edit line: DelayLine, mix: [i32], block_size: Size) -> List<List<i32>> {
  var channels = List.filled(line.tap_count(), List<i32>())
  for block in mix.chunks(block_size) {
    for tap, played in play(edit line, block) { channels[tap].extend(played) }
  }

  channels
}

pub fn silence(frames: Size) -> List<i32> { List.filled(frames, i32(0)) }

// Full-scale white noise.
pub fn noise(frames: Size) -> List<i32> {
  var rng = random.new(frames)
  List.filled_by(frames, _ => i32.wrap(rng.next()))
}

pub fn delayed(mix: [i32], samples: Size) -> List<i32> { copy (silence(samples) + mix)[..mix.size] }

// A signal that rises by 1,000 in each frame, so that a tap's output shows where the tap is.
pub fn ramp(frames: Size) -> List<i32> { List.filled_by(frames, frame => i32(1000 * frame)) }

// Plays the same sample over and over, and drops what the taps play.
pub fn hold(edit line: DelayLine, level: i32, frames: Size) {
  block = List.filled(4096, level)
  var out = List.filled(line.tap_count() * block.size, i32(0))
  for start in 0..frames by block.size {
    size = min(block.size, frames - start)
    line.process(block[..size], edit out[..line.tap_count() * size])
  }
}

pub fn targets(line: DelayLine) -> List<F64> {
  List.filled_by(line.tap_count(), tap => line.target(tap))
}

// Follows readings of dry, still air.
pub fn read_out(edit line: DelayLine, towers: [Tower], temperatures: [F64]) {
  for celsius in temperatures { line.follow(towers, Reading { celsius }) }
}
