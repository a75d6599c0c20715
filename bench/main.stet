// Times 64 towers at 96 kHz in blocks of 128 frames, with every tap doing the same kind of work.
// Then it times `follow` for as many towers, with the largest memory, and `set_quiet_level` on the
// default settings.
import random
import towerdelay { DelayLine, Reading, Settings, Tower }

const tap_count = 64
const sample_rate = 96_000
const block_frames = 128
const seconds = 60

table Work   | title: Str                | fraction: F64 | jump: F64 {
  whole      | "steady, whole samples"   | 0.0           | 0.0
  fractional | "steady, between samples" | 0.3           | 0.0
  glide      | "gliding"                 | 0.3           | 100.0
  crossfade  | "crossfading"             | 0.3           | 1000.0
}

fn time(work: Work) -> Duration {
  delays = List.filled_by(tap_count, tap => F64(2000 * (tap + 1)) + work.fraction)
  var line = DelayLine(delays, Settings { sample_rate, crossfade: 1s })
  var rng = random.new(1), out = List.filled(tap_count * block_frames, i32(0))
  mix = List.filled_by(block_frames, _ => i32.wrap(rng.next()))

  start = Clock.monotonic()
  for second in 0..seconds {
    // Each second's move takes at least that second.
    for tap, delay in delays {
      line.move(tap, if second % 2 == 0 { delay + work.jump } else { delay - 0.5 * work.jump }, 0s)
    }

    for _ in 0..sample_rate / block_frames { line.process(mix, edit out) }
  }

  Clock.monotonic() - start
}

// The time for each call on a full memory, shortest first. The readings are drawn from nearly all
// that a line accepts, since a median takes longer if they're far apart.
fn time_follow() -> List<Duration> {
  memory = 255
  towers =
    List.filled_by(tap_count, tap => Tower { meters: 8.0 * F64(tap + 1), bearing: F64(5 * tap) })
  var line = DelayLine.for_towers(towers, celsius: 30.0, Settings { sample_rate, memory })
  var rng = random.new(1), times = List<Duration>()
  for _ in 0..memory + 10_000 {
    reading = Reading {
      celsius: 25.0 + 10.0 * rng.float(),
      humidity: 100.0 * rng.float(),
      wind_speed: 40.0 * rng.float(),
      wind_bearing: 360.0 * rng.float(),
    }

    start = Clock.monotonic()
    line.follow(towers, reading)
    times.push(Clock.monotonic() - start)
  }

  times[memory..].sorted()
}

// The time for each call, shortest first. About half of the samples are quiet, at random, which is
// the hardest sound to count. A block is played between calls, as it would be in a show.
fn time_set_level() -> List<Duration> {
  var line = DelayLine(List.filled_by(tap_count, tap => F64(1500 * (tap + 1))))
  var rng = random.new(1), times = List<Duration>()
  var mix = [i32(0); block_frames], out = List.filled(tap_count * block_frames, i32(0))
  warm_up = 1000  // These blocks fill the ring.
  for call in 0..warm_up + 10_000 {
    for edit sample in mix { sample = i32.wrap(rng.next()) }
    line.process(mix, edit out)

    start = Clock.monotonic()
    line.set_quiet_level(i32.max_value() / 2 + i32(call % 2))
    times.push(Clock.monotonic() - start)
  }

  times[warm_up..].sorted()
}

fn report(call: Str, times: [Duration]) {
  (usual, slow) = (times[times.size / 2], times[times.size * 99 / 100])
  Console.print("{call}: {usual.micros()} us a call, and 99% within {slow.micros()} us")
}

fn main() {
  for work in Work.all {
    taken = time(work).float_seconds()
    nanoseconds = (1e9 * taken / F64(seconds * sample_rate * tap_count)).to_fixed(2)
    load = (100.0 * taken / F64(seconds)).to_fixed(2)
    Console.print("{work.title.pad_end(24)} {nanoseconds} ns a sample, {load}% of one core")
  }

  report("follow", time_follow())
  report("set_quiet_level", time_set_level())
}
