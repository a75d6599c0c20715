// The inner loops, which read a delayed signal out of the sound written so far.
//
// Each takes a `history` whose last sample arrived in the same frame as the last sample of `out`.
// So sound that is unwritten or overwritten is out of the slice's bounds.
import ./delay { Delay, Fraction, fraction, fraction_bits, one_sample, whole_samples }
import ./tap { Fade }

// The most frames that are played at a time.
pub const chunk_frames = 256

// How many samples before the current one a tap reads.
pub fn reach(delay: Delay) -> Size { whole_samples(delay) + 2 }

// Plays the sound at a constant delay.
pub fn steady(history: [i32], delay: Delay, edit out: [i32]) {
  require out.size + reach(delay) <= history.size

  window = window_at(history, delay, out.size)
  if fraction(delay) == 0 {
    out.copy_from(window[2..2 + out.size])
  } else {
    filter(window, weights_at(fraction(delay)), edit out)
  }
}

// Plays the sound at a delay that changes by `step` ticks before each frame.
pub fn glide(history: [i32], from: Delay, step: Int, edit out: [i32]) {
  require step != 0

  // Each pass plays the frames in which the tap stays between the same two samples.
  var done: Size = 0
  while done < out.size {
    delay: Delay = from + (done + 1) * step
    room = if step > 0 { one_sample - 1 - fraction(delay) } else { fraction(delay) }
    frames = min(1 + room / step.abs(), out.size - done)
    later = out.size - done - frames
    window = window_at(history[..history.size - later], delay, frames)
    sweep(window, fraction(delay), step, edit out[done..done + frames])
    done += frames
  }
}

// Plays the next frames of a crossfade. The two gains always add up to one, so the result is never
// louder than the louder side.
pub fn crossfade(history: [i32], fade: Fade, to: Delay, edit out: [i32]) {
  require out.size <= chunk_frames and fade.done + out.size <= fade.length

  var incoming = [i32(0); chunk_frames]
  steady(history, to, edit incoming[..out.size])
  steady(history, fade.from, edit out)
  blend(incoming[..out.size], fade, edit out)
}

// The samples that some frames read at one delay. Frame k lies between items k + 2 and k + 1.
fn window_at(history: [i32], delay: Delay, frames: Size) -> [i32] {
  require frames + reach(delay) <= history.size
  claim result.size == frames + 3

  start = history.size - frames - reach(delay)
  history[start..start + frames + 3]
}

simd fn filter(window: [i32], weights: Weights, edit out: [i32]) {
  require window.size == out.size + 3

  for k in 0..out.size { out[k] = interpolate(window, k, weights) }
}

simd fn sweep(window: [i32], first: Fraction, step: Int, edit out: [i32]) {
  require window.size == out.size + 3

  for k in 0..out.size {
    out[k] = interpolate(window, k, weights_at(first + k * step))
  }
}

const gain_bits = 30

simd fn blend(incoming: [i32], fade: Fade, edit out: [i32]) {
  require incoming.size == out.size and fade.done + out.size <= fade.length

  // The slope has twice a gain's bits, so that its rounding doesn't add up over a long fade.
  slope = (1 << (2 * gain_bits)) / (fade.length + 1)
  for k in 0..out.size {
    gain = ((fade.done + k + 1) * slope) >> gain_bits
    sum = Int(out[k]) * ((1 << gain_bits) - gain) + Int(incoming[k]) * gain
    out[k] = i32((sum + (1 << (gain_bits - 1))) >> gain_bits)
  }
}

const weight_bits = fraction_bits + 1

type Weight = i32 where -(1 << weight_bits) <= it <= 1 << weight_bits

// The shares of the four samples around a tap, in units of 2^-29.
data Weights { oldest: Weight, older: Weight, newer: Weight, newest: Weight }

// The Catmull-Rom cubic, at a fraction t of the way from the newer sample to the older one. The
// weights have one more bit than t has, which stands for the usual formula's division by two.
inline fn weights_at(t: Fraction) -> Weights {
  square = (t * t) >> fraction_bits
  cube = (square * t) >> fraction_bits
  Weights {
    oldest: i32(cube - square),
    older: i32(t + 4 * square - 3 * cube),
    newer: i32(2 * one_sample - 5 * square + 3 * cube),
    newest: i32(2 * square - t - cube),
  }
}

inline fn interpolate(window: [i32], at: Size, weights: Weights) -> i32 {
  require at + 3 < window.size

  sum = Int(window[at]) * Int(weights.oldest)
    + Int(window[at + 1]) * Int(weights.older)
    + Int(window[at + 2]) * Int(weights.newer)
    + Int(window[at + 3]) * Int(weights.newest)
  rounded = (sum + (1 << (weight_bits - 1))) >> weight_bits

  // The curve between two loud samples can pass full scale, and there it has to clip.
  i32(rounded.clamp(i32.min_value(), i32.max_value()))
}
