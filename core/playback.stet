// The inner loops, which read a delayed signal out of the sound written so far.
//
// Each takes a `history` whose last sample arrived in the same frame as the last sample of `out`.
// So sound that is unwritten or overwritten is out of the slice's bounds.
import ./delay { Delay, Fraction, fraction, fraction_bits, max_samples, one_sample, whole_samples }
import ./tap { Fade }
import ../rules/sound { curve, faded, gain_at, sound_at }

// The most frames that are played at a time.
pub const chunk_frames = 256

// How many samples before the current one a tap reads.
pub fn reach(delay: Delay) -> Size { whole_samples(delay) + 2 }

// Plays the sound at a constant delay.
pub fn steady(history: [i32], delay: Delay, edit out: [i32]) {
  require out.size + reach(delay) <= history.size
  claim every k in 0..out.size {
    out[k] == sound_at(history, history.size - out.size + k, delay)
  }

  window = window_at(history, delay, out.size)
  if fraction(delay) == 0 {
    out.copy_from(window.newer)
  } else {
    filter(window, fraction(delay), edit out)
  }
}

// Plays the sound at a delay that changes by `step` ticks before each frame.
pub fn glide(history: [i32], from: Delay, step: Int, edit out: [i32]) {
  spec to = from + out.size * step
  require step != 0 and -one_sample < step < one_sample and out.size <= chunk_frames
  proved require one_sample <= to <= max_samples * one_sample

  // This spells out `reach`, since calling it here would break an importer's `must not panic`.
  proved require out.size + max(from, to) / one_sample + 2 <= history.size
  spec first = history.size - out.size
  claim every k in 0..out.size {
    out[k] == sound_at(history, first + k, from + (k + 1) * step)
  }

  // Each pass plays the frames in which the tap stays between the same two samples.
  var done: Size = 0
  while done < out.size {
    invariant every k in 0..done {
      out[k] == sound_at(history, first + k, from + (k + 1) * step)
    }

    delay: Delay = from + (done + 1) * step
    room = if step > 0 { one_sample - 1 - fraction(delay) } else { fraction(delay) }
    frames = min(1 + room / step.abs(), out.size - done)
    later = out.size - done - frames
    window = window_at(history[..history.size - later], delay, frames)
    sweep(window, fraction(delay), step, edit out[done..done + frames])
    done += frames
  }
}

// Plays the next frames of a crossfade. The two gains always add up to one, so the result is never
// louder than the louder side.
pub fn crossfade(history: [i32], fade: Fade, to: Delay, edit out: [i32]) {
  require out.size <= chunk_frames and fade.done + out.size <= fade.length
  require out.size + reach(max(fade.from, to)) <= history.size
  spec first = history.size - out.size
  claim every k in 0..out.size {
    out[k] == faded(
      sound_at(history, first + k, fade.from),
      sound_at(history, first + k, to),
      fade.done + k + 1,
      fade.length,
    )
  }

  var incoming = [i32(0); chunk_frames]
  steady(history, to, edit incoming[..out.size])
  steady(history, fade.from, edit out)
  blend(incoming[..out.size], fade, edit out)
}

// The four samples around a tap, for each of some frames. They're one run of samples at four
// offsets, but as separate slices they compile to plain vector loads.
data Window { oldest: [i32], older: [i32], newer: [i32], newest: [i32] }
  where oldest.size == older.size == newer.size == newest.size

spec fn Window.curve_at(self, k: Int, t: Int) -> Int {
  require 0 <= k < @newer.size and 0 <= t < one_sample

  curve(@newest[k], @newer[k], @older[k], @oldest[k], t)
}

fn window_at(history: [i32], delay: Delay, frames: Size) -> Window {
  require frames + reach(delay) <= history.size
  claim result.newer.size == frames

  start = history.size - frames - reach(delay)
  Window {
    oldest: history[start..start + frames],
    older: history[start + 1..start + 1 + frames],
    newer: history[start + 2..start + 2 + frames],
    newest: history[start + 3..start + 3 + frames],
  }
}

simd fn filter(window: Window, t: Fraction, edit out: [i32]) {
  require window.newer.size == out.size
  claim every k in 0..out.size { out[k] == window.curve_at(k, t) }

  for k in 0..out.size { out[k] = interpolate(window, k, u32(t)) }
}

simd fn sweep(window: Window, first: Fraction, step: Int, edit out: [i32]) {
  require window.newer.size == out.size
  proved require every k in 0..out.size { 0 <= first + k * step < one_sample }
  claim every k in 0..out.size { out[k] == window.curve_at(k, first + k * step) }

  // A fraction is the low bits of a delay, so it can be followed in 32-bit lanes.
  var low_bits = u32(first)
  for k in 0..out.size {
    invariant k == out.size or low_bits == first + k * step

    out[k] = interpolate(window, k, low_bits & (one_sample - 1))
    low_bits = low_bits +% u32.wrap(step)
  }
}

// The Catmull-Rom cubic through four samples, at a fraction t of the way from the newer to the
// older.
inline fn interpolate(window: Window, at: Size, t: u32) -> i32 {
  require at < window.newer.size and t < one_sample
  claim result == window.curve_at(at, t)

  linear = i32(t)
  square = i32((u64(t) * u64(t)) >> fraction_bits)
  cube = i32((u64(u32(square)) * u64(t)) >> fraction_bits)

  // These weights are twice the usual ones, and add up to exactly two however the powers round.
  sum = Int(window.oldest[at]) * Int(cube - square)
    + Int(window.older[at]) * Int(linear + 4 * square - 3 * cube)
    + Int(window.newer[at]) * Int(2 * one_sample - 5 * square + 3 * cube)
    + Int(window.newest[at]) * Int(2 * square - linear - cube)

  // The curve between two loud samples can pass full scale, and there it has to clip.
  rounded = (sum + one_sample) >> (fraction_bits + 1)
  i32(rounded.clamp(i32.min_value(), i32.max_value()))
}

const gain_bits = 30

simd fn blend(incoming: [i32], fade: Fade, edit out: [i32]) {
  require incoming.size == out.size and fade.done + out.size <= fade.length
  claim every k in 0..out.size {
    out[k] == faded((old out)[k], incoming[k], fade.done + k + 1, fade.length)
  }

  // The slope has as many more bits than a gain as fit in 32, so that its rounding doesn't add up
  // over a long fade.
  extra_bits = fade.length.bit_width()
  slope = u32((1 << (gain_bits + extra_bits)) / (fade.length + 1))
  for k in 0..out.size {
    gain = i32((u64(u32(fade.done + k + 1)) * u64(slope)) >> extra_bits)
    prove gain == gain_at(fade.done + k + 1, fade.length)

    prove between(out[k], incoming[k], gain)
      == faded(out[k], incoming[k], fade.done + k + 1, fade.length)
    out[k] = i32(between(out[k], incoming[k], gain))
  }
}

inline fn between(from: i32, to: i32, gain: i32) -> Int {
  require 0 <= gain <= 1 << gain_bits
  claim min(from, to) <= result <= max(from, to)

  Int(from) + (((Int(to) - Int(from)) * Int(gain) + (1 << (gain_bits - 1))) >> gain_bits)
}
