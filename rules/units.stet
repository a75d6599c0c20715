// A caller's delays and lengths of time, in ticks and frames. Only claims use this.

pub const ticks_per_sample = 1 << 28

pub spec fn frames_of(duration: Duration, sample_rate: Int) -> Int {
  (duration.micros() * sample_rate).floor_div(1_000_000)
}

pub spec fn ticks_of(duration: Duration, sample_rate: Int) -> Int {
  (duration.micros() * sample_rate * ticks_per_sample).floor_div(1_000_000)
}

// These are the same delay, to about half a tick. The rest allows for the claim's own rounding.
pub spec fn is_near(ticks: Int, samples: F64) -> Bool {
  (F64(ticks) - samples * F64(ticks_per_sample)).abs() <= 0.501 + 1e-15 * F64(ticks)
}
