// What a tap should play in one frame. Only claims use this, and it shares no code with playback.
import ./units { ticks_per_sample }

// The sound at a delay of some ticks, in the frame in which `mix[frame]` arrives.
pub spec fn sound_at(mix: [i32], frame: Int, delay: Int) -> Int {
  at = frame - delay.floor_div(ticks_per_sample)
  curve(
    sample_at(mix, at + 1),
    sample_at(mix, at),
    sample_at(mix, at - 1),
    sample_at(mix, at - 2),
    delay.floor_mod(ticks_per_sample),
  )
}

// Before the mix begins, there's silence.
pub spec fn sample_at(mix: [i32], frame: Int) -> Int {
  if 0 <= frame < mix.size { mix[frame] } else { 0 }
}

// `ring` is the newest samples of the mix, oldest first.
pub spec fn holds_newest(ring: [i32], mix: [i32]) -> Bool {
  every i in 0..ring.size { ring[i] == sample_at(mix, mix.size - ring.size + i) }
}

// The point t ticks of the way from b to c, on a curve through four samples, in fixed point.
pub spec fn curve(a: Int, b: Int, c: Int, d: Int, t: Int) -> Int {
  opaque

  require 0 <= t < ticks_per_sample
  claim is_sample(result)
  claim if t == 0 and is_sample(b) { result == b }

  // It's within 49 of the exact Catmull-Rom spline, clipped at full scale.
  spec scale = 2 * ticks_per_sample.power(3)
  claim if is_sample(a) and is_sample(b) and is_sample(c) and is_sample(d) {
    (result * scale - clipped(spline(a, b, c, d, t), scale)).abs() <= 49 * scale
  }

  square = t * t / ticks_per_sample
  cube = square * t / ticks_per_sample
  sum = d * (cube - square)
    + c * (t + 4 * square - 3 * cube)
    + b * (2 * ticks_per_sample - 5 * square + 3 * cube)
    + a * (2 * square - t - cube)
  proof sum_is_close(a, b, c, d, t, square, cube, sum)
  clipped((sum + ticks_per_sample).floor_div(2 * ticks_per_sample), 1)
}

// The textbook formula at t / ticks_per_sample. It's multiplied by 2 * ticks_per_sample^3, so that
// nothing is rounded.
spec fn spline(a: Int, b: Int, c: Int, d: Int, t: Int) -> Int {
  2 * b * ticks_per_sample.power(3)
    + (c - a) * t * ticks_per_sample.power(2)
    + (2 * a - 5 * b + 4 * c - d) * t * t * ticks_per_sample
    + (3 * (b - c) + d - a) * t * t * t
}

spec fn clipped(value: Int, scale: Int) -> Int {
  max(-(1 << 31) * scale, min(value, ((1 << 31) - 1) * scale))
}

// The `position`th frame of a crossfade that takes `length` frames.
pub spec fn faded(from: Int, to: Int, position: Int, length: Int) -> Int {
  opaque

  require 1 <= position <= length <= 1 << 24

  // It's within 9 of the straight line from one side to the other, however long the fade is.
  claim if is_sample(from) and is_sample(to) {
    ((result - from) * (length + 1) - (to - from) * position).abs() <= 9 * (length + 1)
  }

  claim min(from, to) <= result <= max(from, to)

  gain = gain_at(position, length)
  change = ((to - from) * gain + (1 << 29)).floor_div(1 << 30)
  shortfall = (position << 30) - gain * (length + 1)
  rounding = (change << 30) - (to - from) * gain
  proof product_is_bounded(to - from, shortfall, 1 << 32, 2 * (length + 1))
  proof product_is_bounded(rounding, length + 1, 1 << 29, length + 1)
  prove (change * (length + 1) - (to - from) * position) << 30
    == rounding * (length + 1) - (to - from) * shortfall
  from + change
}

// The incoming side's share, out of 2^30.
pub spec fn gain_at(position: Int, length: Int) -> Int {
  opaque

  require 1 <= position <= length <= 1 << 24
  claim 0 <= result <= 1 << 30
  claim 0 <= (position << 30) - result * (length + 1) <= 2 * (length + 1)

  scale = 1 << length.bit_width()
  slope = (scale << 30) / (length + 1)
  prove position < scale
  proof gain_is_close(position, length + 1, scale, slope, position * slope / scale)
  position * slope / scale
}

pub spec fn is_sample(value: Int) -> Bool { -(1 << 31) <= value < 1 << 31 }

proof fn sum_is_close(a: Int, b: Int, c: Int, d: Int, t: Int, square: Int, cube: Int, sum: Int) {
  require 0 <= t < ticks_per_sample
    and square == t * t / ticks_per_sample
    and cube == square * t / ticks_per_sample
  require sum
    == d * (cube - square)
      + c * (t + 4 * square - 3 * cube)
      + b * (2 * ticks_per_sample - 5 * square + 3 * cube)
      + a * (2 * square - t - cube)
  claim if is_sample(a) and is_sample(b) and is_sample(c) and is_sample(d) {
    (spline(a, b, c, d, t) - sum * ticks_per_sample.power(2)).abs()
      <= 96 * ticks_per_sample.power(3)
  }

  // What the two powers lose by rounding, which changes each sample's weight a little.
  e2 = t * t * ticks_per_sample - square * ticks_per_sample.power(2)
  e3 = t * t * t - cube * ticks_per_sample.power(2)
  prove 0 <= (t * t - square * ticks_per_sample) * t <= e2
  (wa, wb, wc, wd) = (2 * e2 - e3, 3 * e3 - 5 * e2, 4 * e2 - 3 * e3, e3 - e2)

  // So the whole error is the samples, weighted by those changes.
  prove spline(a, b, c, d, t) - sum * ticks_per_sample.power(2) == a * wa + b * wb + c * wc + d * wd
  weighted_sum_is_bounded(a, b, c, d, wa, wb, wc, wd)
}

proof fn weighted_sum_is_bounded(
  a: Int,
  b: Int,
  c: Int,
  d: Int,
  wa: Int,
  wb: Int,
  wc: Int,
  wd: Int,
) {
  require wa.abs() + wb.abs() + wc.abs() + wd.abs() <= 12 * ticks_per_sample.power(2)
  claim if is_sample(a) and is_sample(b) and is_sample(c) and is_sample(d) {
    (a * wa + b * wb + c * wc + d * wd).abs() <= 96 * ticks_per_sample.power(3)
  }
}

proof fn gain_is_close(position: Int, steps: Int, scale: Int, slope: Int, gain: Int) {
  require 0 < position < scale and steps > 0
  require 0 <= (scale << 30) - slope * steps < steps
  require 0 <= position * slope - gain * scale < scale
  claim 0 <= (position << 30) - gain * steps <= 2 * steps

  // Two roundings each cost the gain at most one: the slope's, over the whole fade, and its own.
  slope_error = (scale << 30) - slope * steps
  gain_error = position * slope - gain * scale

  // The whole error is made of those two.
  prove ((position << 30) - gain * steps) * scale == position * slope_error + gain_error * steps
}

proof fn product_is_bounded(a: Int, b: Int, largest_a: Int, largest_b: Int) {
  claim if a.abs() <= largest_a and b.abs() <= largest_b { (a * b).abs() <= largest_a * largest_b }
}
