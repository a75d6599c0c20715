// What a tap should play in one frame. Only claims use this, and it shares no code with playback.

// The `position`th frame of a crossfade that takes `length` frames.
pub spec fn faded(from: Int, to: Int, position: Int, length: Int) -> Int {
  opaque

  require 1 <= position <= length <= 1 << 24

  // It's within 9 of the straight line from one side to the other, however long the fade is.
  claim if is_sample(from) and is_sample(to) {
    ((result - from) * (length + 1) - (to - from) * position).abs() <= 9 * (length + 1)
  }

  claim min(from, to) <= result <= max(from, to)

  gain = gain_at(position, length)
  change = ((to - from) * gain + (1 << 29)).floor_div(1 << 30)
  shortfall = (position << 30) - gain * (length + 1)
  rounding = (change << 30) - (to - from) * gain
  proof product_is_bounded(to - from, shortfall, 1 << 32, 2 * (length + 1))
  proof product_is_bounded(rounding, length + 1, 1 << 29, length + 1)
  prove (change * (length + 1) - (to - from) * position) << 30
    == rounding * (length + 1) - (to - from) * shortfall
  from + change
}

// The incoming side's share, out of 2^30.
pub spec fn gain_at(position: Int, length: Int) -> Int {
  opaque

  require 1 <= position <= length <= 1 << 24
  claim 0 <= result <= 1 << 30
  claim 0 <= (position << 30) - result * (length + 1) <= 2 * (length + 1)

  scale = 1 << length.bit_width()
  slope = (scale << 30) / (length + 1)
  prove position < scale
  proof gain_is_close(position, length + 1, scale, slope, position * slope / scale)
  position * slope / scale
}

pub spec fn is_sample(value: Int) -> Bool { -(1 << 31) <= value < 1 << 31 }

proof fn gain_is_close(position: Int, steps: Int, scale: Int, slope: Int, gain: Int) {
  require 0 < position < scale and steps > 0
  require 0 <= (scale << 30) - slope * steps < steps
  require 0 <= position * slope - gain * scale < scale
  claim 0 <= (position << 30) - gain * steps <= 2 * steps

  slope_error = (scale << 30) - slope * steps
  gain_error = position * slope - gain * scale
  prove ((position << 30) - gain * steps) * scale == position * slope_error + gain_error * steps
  prove 0 <= position * slope_error <= scale * steps
  prove 0 <= gain_error * steps <= scale * steps
}

proof fn product_is_bounded(a: Int, b: Int, largest_a: Int, largest_b: Int) {
  claim if a.abs() <= largest_a and b.abs() <= largest_b { (a * b).abs() <= largest_a * largest_b }
}
