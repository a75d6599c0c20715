// Times 64 towers at 96 kHz in blocks of 128 frames, with every tap doing the same kind of work.
import random
import towerdelay { DelayLine, Settings }

const tap_count = 64
const sample_rate = 96_000
const block_frames = 128
const seconds = 60

table Work   | title: Str                | fraction: F64 | jump: F64 {
  whole      | "steady, whole samples"   | 0.0           | 0.0
  fractional | "steady, between samples" | 0.3           | 0.0
  glide      | "gliding"                 | 0.3           | 100.0
  crossfade  | "crossfading"             | 0.3           | 1000.0
}

fn time(work: Work) -> Duration {
  delays = List.filled_by(tap_count, tap => F64(2000 * (tap + 1)) + work.fraction)
  var line = DelayLine(delays, Settings { sample_rate, crossfade: 1s })
  var rng = random.new(1), out = List.filled(tap_count * block_frames, i32(0))
  mix = List.filled_by(block_frames, _ => i32.wrap(rng.next()))

  start = Clock.monotonic()
  for second in 0..seconds {
    // Each second's move takes at least that second.
    for tap, delay in delays {
      line.move(tap, if second % 2 == 0 { delay + work.jump } else { delay - 0.5 * work.jump }, 0s)
    }

    for _ in 0..sample_rate / block_frames { line.process(mix, edit out) }
  }

  Clock.monotonic() - start
}

fn main() {
  for work in Work.all {
    taken = time(work).float_seconds()
    nanoseconds = (1e9 * taken / F64(seconds * sample_rate * tap_count)).to_fixed(2)
    load = (100.0 * taken / F64(seconds)).to_fixed(2)
    Console.print("{work.title.pad_end(24)} {nanoseconds} ns a sample, {load}% of one core")
  }
}
