// Converts delays and lengths of time to the line's own units. A length is counted in frames. A
// delay is in fixed point, and is counted in ticks, of which a sample has 2^28.

must not panic

import ../rules/units { is_near, ticks_of }

pub const fraction_bits = 28
pub const one_sample = 1 << fraction_bits

// With 24 whole bits and 28 of fraction, every delay converts to an F64 exactly.
pub const max_samples = 1 << 24

// Interpolation needs a sample on the newer side of the tap, so a shorter delay than one sample
// would read sound that hasn't been written.
pub type Delay = Int where one_sample <= it <= max_samples * one_sample

pub type Fraction = Int where 0 <= it < one_sample

// A number of frames until something is due.
pub type Countdown = Int where 0 <= it

pub fn whole_samples(delay: Delay) -> Size { delay / one_sample }

pub fn fraction(delay: Delay) -> Fraction { delay % one_sample }

// Rounds to the nearest tick. Returns none for a number that's out of range, or NaN.
pub fn from_samples(samples: F64) -> Delay? {
  claim if 1.0 <= samples <= 16_777_215.0 { result is not none }
  claim if result is some(delay) { is_near(delay, samples) }

  Delay.of(try (samples * F64(one_sample)).round().to_int())
}

// Rounds to the nearest tick, even if that's out of range. A number that's too large for an Int
// gives the nearest Int, so it keeps its place in a median.
pub fn to_ticks(samples: F64) -> Int {
  claim if 0.0 <= samples <= 1e9 { is_near(result, samples) }

  (samples * F64(one_sample)).round().to_int_clamped()
}

// Rounds to the nearest whole sample, halves up. Returns none if that's out of range.
pub fn nearest_whole(ticks: Int) -> Delay? {
  halfway_up = try ticks.checked_add(one_sample / 2)
  Delay.of(halfway_up / one_sample * one_sample)
}

pub fn to_samples(delay: Delay) -> F64 {
  claim is_near(delay, result)

  F64(delay) / F64(one_sample)
}

// The ticks in a length of time, rounded down. Returns none if it's negative, or longer than any
// delay.
pub fn from_duration(duration: Duration, sample_rate: Int) -> Size? {
  spec ticks = ticks_of(duration, sample_rate)
  claim (result is not none) == (0 <= ticks <= max_samples * one_sample)
  claim if result is some(counted) { counted == ticks }

  millionths = try duration.micros().checked_mul(sample_rate)
  if not 0 <= millionths <= max_samples * 1_000_000 { return none }
  millionths / 1_000_000 * one_sample + millionths % 1_000_000 * one_sample / 1_000_000
}

// Rounds down. Returns none if the count doesn't fit in an Int.
pub fn frames_in(duration: Duration, sample_rate: Int) -> Int? {
  duration.micros().mul_div(sample_rate, 1_000_000, :floor)
}

// A deadline that has passed is due at once, and one that's too far off to count never comes.
pub fn frames_until(deadline: Duration, sample_rate: Int) -> Countdown {
  require sample_rate > 0

  if deadline <= 0s { 0 } else { frames_in(deadline, sample_rate) else Int.max_value() }
}
