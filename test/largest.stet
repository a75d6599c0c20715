// Runs the package at its limits, and at the size of a large festival.
import towerdelay { DelayLine, Reading, Settings, Tower }

const block_frames = 4096

// Loud noise that can be worked out again for any frame.
fn noise_at(frame: Int) -> i32 {
  if frame < 0 { 0 } else { i32.wrap((u64(frame) *% 0x9e37_79b9_7f4a_7c15) >> 32) }
}

// The longest delay and the crossfade are both 2^24 samples long, which is 256 s at this rate.
fn longest_ring() {
  longest = 1 << 24
  settings = Settings { sample_rate: 65_536, longest_delay: 256s, crossfade: 256s }
  var line = DelayLine([F64(longest), 1.0], settings)
  var mix = [i32(0); block_frames], out = [i32(0); 2 * block_frames]
  for start in 0..longest + 100 * block_frames by block_frames {
    if start == block_frames { line.move(1, F64(longest), deadline: 0s) }
    for k in 0..block_frames { mix[k] = noise_at(start + k) }
    line.process(mix, edit out)
    for k in 0..block_frames {
      if out[k] != noise_at(start + k - longest) { panic("the longest tap isn't exact") }
    }

    has_arrived = out[..block_frames] == out[block_frames..]
    if has_arrived != (start > longest) { panic("the longest crossfade ended at the wrong time") }
  }
}

// The longest jump and the longest crossfade need the longest passage, and a new level has to find
// the one loud sample that's just inside it.
fn longest_passage() {
  longest = 1 << 24
  settings = Settings { sample_rate: 65_536, longest_delay: 256s, crossfade: 256s, quiet_level: 0 }
  var line = DelayLine([1.0], settings)
  var murmur = [i32(100); block_frames], out = [i32(0); block_frames]
  line.process([101], edit out[..1])
  for _ in 0..2 * longest / block_frames { line.process(murmur, edit out) }
  line.move(0, F64(longest))
  line.set_quiet_level(100)
  line.process(murmur[..1], edit out[..1])
  if line.motion(0) != :waiting { panic("a new level has missed the oldest loud sample") }
  line.process(murmur[..1], edit out[..1])
  if line.delay(0) != F64(longest) { panic("a new level has missed the longest passage") }
}

// The band never pauses, so each large correction has to be made at its deadline.
fn sixty_four_towers() {
  towers = List.filled_by(64, tap => Tower { meters: 10.0 * F64(tap + 1) })
  var line = DelayLine.for_towers(towers, celsius: 32.0)
  mix = List.filled_by(block_frames, noise_at)
  var out = List.filled(towers.size * block_frames, i32(0))
  for _ in 0..(10 * 48_000).ceil_div(block_frames) {
    line.align(towers, celsius: 22.0, deadline: 9s)
    line.process(mix, edit out)
  }

  cooled = DelayLine.for_towers(towers, celsius: 22.0)
  for tap in 0..towers.size {
    if line.motion(tap) != :steady or line.delay(tap) != cooled.delay(tap) {
      panic("a tower is still out of time")
    }
  }
}

// The farthest tower needs nearly all of the longest ring, and two readings in five are gales.
fn largest_memory() {
  towers = List.filled_by(64, tap => Tower { meters: 1390.0 * F64(tap + 1), bearing: F64(5 * tap) })
  settings = Settings { sample_rate: 65_536, longest_delay: 256s, memory: 255 }
  var line = DelayLine(List.filled(towers.size, 1.0), settings)
  for count in 0..4 * 255 {
    wind_speed = if count % 5 < 3 { 0.0 } else { 40.0 }
    line.follow(towers, Reading { celsius: 30.0, wind_speed, wind_bearing: F64(count % 360) })
  }

  still = DelayLine.for_towers(towers, celsius: 30.0, settings)
  for tap in 0..towers.size {
    if line.target(tap) != still.delay(tap).round() { panic("a gale has moved a tower") }
  }
}

// Every other tower is beyond the longest ring, from before the largest memory has filled.
fn half_out_of_range() {
  near = List.filled_by(64, tap => Tower { meters: 1390.0 * F64(tap + 1) })
  towers = List.filled_by(64, tap => if tap % 2 == 0 { near[tap] } else { Tower { meters: 1e6 } })
  settings = Settings { sample_rate: 65_536, longest_delay: 256s, memory: 255 }
  var line = DelayLine(List.filled(towers.size, 1.0), settings), reports = 0
  for _ in 0..4 * 255 {
    line.follow(towers, Reading { celsius: 30.0 }) catch :delay_out_of_range(1) { reports += 1 }
  }

  if reports != 4 * 255 { panic("a tower that's out of range wasn't reported") }
  still = DelayLine.for_towers(near, celsius: 30.0, settings)
  for tap in 0..towers.size {
    expected = if tap % 2 == 0 { still.delay(tap).round() } else { 1.0 }
    if line.target(tap) != expected { panic("just the towers that are in range should follow") }
  }
}

fn main() {
  longest_ring()
  longest_passage()
  sixty_four_towers()
  largest_memory()
  half_out_of_range()
}
