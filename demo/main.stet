// An evening on the field, squeezed into 40 seconds. Three towers follow a weather station as the
// air cools, and the program prints each thing that they do.
import math { tau }
import towerdelay { DelayLine, Motion, Reading, Settings, Tower }

const sample_rate = 48_000
const block_frames = 480
const blocks_per_second = sample_rate / block_frames

const towers = [
  Tower { meters: 40.0, offset: 10ms, bearing: 330.0 },
  Tower { meters: 110.0, offset: 10ms, bearing: 30.0 },
  Tower { meters: 220.0, offset: 10ms, bearing: 0.0 },
]

table thermometer(second: Int) -> F64 {
  0..=5  => 30.0
  12     => 33.0  // This is a stray.
  18     => 0.0   // The sensor fails for a moment.
  6..=19 => 25.0
  else   => 21.0
}

// The station reports each second, with a tenth of a degree of jitter.
fn station(second: Int) -> Reading {
  jitter = 0.1 * F64(second % 3 - 1)
  Reading {
    celsius: thermometer(second) + jitter,
    humidity: 70.0,
    wind_speed: 1.5,
    wind_bearing: 20.0,
  }
}

// The band stops for one second between two songs.
const gap_second = 15

// A bass line on a low A and E.
fn band(frame: Int) -> i32 {
  if frame / sample_rate == gap_second { return 0 }
  hertz = if frame / sample_rate % 2 == 0 { 55.0 } else { 82.0 }
  level = 1e9 * (tau * hertz * F64(frame) / F64(sample_rate)).sin()
  i32(level.to_int() else panic("a sine is finite"))
}

fn report(block: Int, news: Str) {
  seconds = F64(block) / F64(blocks_per_second)
  Console.print("{seconds.to_fixed(2).pad_start(5)} s  {news}")
}

fn describe(line: DelayLine, tap: Size) -> Text {
  delay = milliseconds(line.delay(tap))
  target = milliseconds(line.target(tap))
  match line.motion(tap) {
    :steady => "is in time at {delay}"
    :gliding => "glides from {delay} to {target}"
    :waiting => "waits to go from {delay} to {target}"
    :crossfading => "crossfades to {delay}"
  }
}

fn milliseconds(samples: F64) -> Text { "{(1000.0 * samples / F64(sample_rate)).to_fixed(2)} ms" }

fn main() {
  // A real show would keep the default memory, which is about a minute of these readings.
  var line = DelayLine.for_towers(towers, celsius: 31.0, Settings { memory: 5 })
  var mix = [i32(0); block_frames], out = List.filled(towers.size * block_frames, i32(0))
  var reported = List<Motion?>.filled(towers.size, none)
  for block in 0..40 * blocks_per_second {
    if block % blocks_per_second == 0 {
      second = block / blocks_per_second
      if second == gap_second { report(block, "the band stops for a second") }
      reading = station(second)
      if second == 0 or thermometer(second) != thermometer(second - 1) {
        report(block, "the station reads {reading.celsius.to_fixed(1)} °C")
      }

      line.follow(towers, reading, deadline: 10s) catch problem {
        report(block, "  that's refused: {problem}")
      }
    }

    for k in 0..block_frames { mix[k] = band(block * block_frames + k) }

    // A real program would send each tower its part of `out`.
    line.process(mix, edit out)

    for tap, tower in towers {
      if reported[tap] != line.motion(tap) {
        reported[tap] = line.motion(tap)
        report(block, "  the {tower.meters} m tower {describe(line, tap)}")
      }
    }
  }
}
