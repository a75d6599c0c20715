// Times 64 towers at 96 kHz in blocks of 128 frames, with every tap doing the same kind of work.
// Then it times `follow` for as many towers, with the largest memory.
import random
import towerdelay { DelayLine, Reading, Settings, Tower }

const tap_count = 64
const sample_rate = 96_000
const block_frames = 128
const seconds = 60

table Work   | title: Str                | fraction: F64 | jump: F64 {
  whole      | "steady, whole samples"   | 0.0           | 0.0
  fractional | "steady, between samples" | 0.3           | 0.0
  glide      | "gliding"                 | 0.3           | 100.0
  crossfade  | "crossfading"             | 0.3           | 1000.0
}

fn time(work: Work) -> Duration {
  delays = List.filled_by(tap_count, tap => F64(2000 * (tap + 1)) + work.fraction)
  var line = DelayLine(delays, Settings { sample_rate, crossfade: 1s })
  var rng = random.new(1), out = List.filled(tap_count * block_frames, i32(0))
  mix = List.filled_by(block_frames, _ => i32.wrap(rng.next()))

  start = Clock.monotonic()
  for second in 0..seconds {
    // Each second's move takes at least that second.
    for tap, delay in delays {
      line.move(tap, if second % 2 == 0 { delay + work.jump } else { delay - 0.5 * work.jump }, 0s)
    }

    for _ in 0..sample_rate / block_frames { line.process(mix, edit out) }
  }

  Clock.monotonic() - start
}

// The time for each call on a full memory, shortest first. The readings are drawn from nearly all
// that a line accepts, since a median takes longer if they're far apart.
fn time_follow() -> List<Duration> {
  memory = 255
  towers =
    List.filled_by(tap_count, tap => Tower { meters: 8.0 * F64(tap + 1), bearing: F64(5 * tap) })
  var line = DelayLine.for_towers(towers, celsius: 30.0, Settings { sample_rate, memory })
  var rng = random.new(1), times = List<Duration>()
  for _ in 0..memory + 10_000 {
    reading = Reading {
      celsius: 25.0 + 10.0 * rng.float(),
      humidity: 100.0 * rng.float(),
      wind_speed: 40.0 * rng.float(),
      wind_bearing: 360.0 * rng.float(),
    }

    start = Clock.monotonic()
    line.follow(towers, reading)
    times.push(Clock.monotonic() - start)
  }

  times[memory..].sorted()
}

fn main() {
  for work in Work.all {
    taken = time(work).float_seconds()
    nanoseconds = (1e9 * taken / F64(seconds * sample_rate * tap_count)).to_fixed(2)
    load = (100.0 * taken / F64(seconds)).to_fixed(2)
    Console.print("{work.title.pad_end(24)} {nanoseconds} ns a sample, {load}% of one core")
  }

  times = time_follow()
  (usual, slow) = (times[times.size / 2], times[times.size * 99 / 100])
  Console.print("follow: {usual.micros()} us a call, and 99% within {slow.micros()} us")
}
