// A slow and obvious tap and memory of readings, for the tests to compare the package with. The tap
// keeps the whole mix, and works a frame at a time. Both use floating point, and call nothing of
// the package's.

// Lengths of time are in frames.
pub data Rules { glide_step: F64, largest_glide: F64, crossfade: Int, quiet_level: Int }

pub data PlainTap {
  delay: F64,
  target: F64,
  due_at: Int = 0,
  fading_from: F64 = 0.0,
  fade_length: Int = 0,
  fade_left: Int = 0,
}

// In dry air, sound's speed goes as the root of the absolute temperature, from 331.3 m/s at 0 °C.
pub fn travel_seconds(meters: F64, celsius: F64) -> F64 {
  meters / 331.3 * (273.15 / (273.15 + celsius)).sqrt()
}

pub fn PlainTap.move(edit self, target: F64, due_at: Int, rules: Rules) {
  if not @has_far_to_go(rules) or due_at < @due_at { @due_at = due_at }
  @target = target
}

// What the tap plays in the frame in which the last sample of `mix` arrives.
pub fn PlainTap.play(edit self, mix: [i32], rules: Rules) -> F64 {
  now = mix.size - 1
  if @fade_left == 0 {
    if not @has_far_to_go(rules) {
      @delay += (@target - @delay).clamp(-rules.glide_step, rules.glide_step)
    } else if now >= @due_at or @is_quiet(mix, rules) {
      @fade_length = rules.crossfade
      if now < @due_at {
        @fade_length = min(@fade_length, whole(min(@delay, @target)))
      }

      (@fading_from, @delay, @fade_left) = (@delay, @target, @fade_length)
    }
  }

  sound = sound_at(mix, @delay)
  if @fade_left == 0 { return sound }
  old_share = F64(@fade_left) / F64(@fade_length + 1)
  @fade_left -= 1
  old_share * sound_at(mix, @fading_from) + (1.0 - old_share) * sound
}

fn PlainTap.has_far_to_go(self, rules: Rules) -> Bool {
  (@target - @delay).abs() > rules.largest_glide
}

// Looks at every sample from the first that a full crossfade would read to the last. If that runs
// past the present, it looks as much further back instead.
fn PlainTap.is_quiet(self, mix: [i32], rules: Rules) -> Bool {
  now = mix.size - 1
  first = now - whole(max(@delay, @target)) - 2
  last = now + rules.crossfade - 1 - whole(min(@delay, @target)) + 1
  unseen = max(last - now, 0)
  for frame in first - unseen..=last - unseen {
    if sample_at(mix, frame).abs() > F64(rules.quiet_level) { return false }
  }

  true
}

// The textbook Catmull-Rom spline, clipped at full scale.
fn sound_at(mix: [i32], delay: F64) -> F64 {
  frame = mix.size - 1 - whole(delay)
  t = delay - delay.floor()
  (a, b) = (sample_at(mix, frame + 1), sample_at(mix, frame))
  (c, d) = (sample_at(mix, frame - 1), sample_at(mix, frame - 2))
  curve =
    b + 0.5 * t * (c - a + t * (2.0 * a - 5.0 * b + 4.0 * c - d + t * (3.0 * (b - c) + d - a)))
  curve.clamp(-2_147_483_648.0, 2_147_483_647.0)
}

fn sample_at(mix: [i32], frame: Int) -> F64 {
  if frame < 0 { 0.0 } else { F64(mix[frame]) }
}

fn whole(delay: F64) -> Int { delay.floor().to_int() else panic("a delay is finite") }

pub data PlainReading { celsius: F64, humidity: F64, wind_speed: F64, wind_bearing: F64 }

// The offset is in seconds.
pub data PlainTower { meters: F64, bearing: F64, offset: F64 }

// The tolerance and the longest delay are in samples.
pub data PlainMemory {
  capacity: Int,
  tolerance: F64,
  longest: F64,
  sample_rate: F64,
  readings: List<PlainReading> = [],
}

// An accepted reading gives the delay to move each tap to, or none to leave it alone. It also lists
// the taps that are out of range.
pub type Verdict = failed_sensor | accepted(moves: List<F64?>, out_of_range: List<Size>)

// The reading's values and the towers have to be in range.
pub fn PlainMemory.follow(
  edit self,
  towers: [PlainTower],
  taps: [PlainTap],
  reading: PlainReading,
) -> Verdict {
  if @readings.size == @capacity {
    usual = median(@readings.map(earlier => earlier.celsius))
    if (reading.celsius - usual).abs() > 10.0 { return :failed_sensor }
  }

  @readings = copy (@readings + [reading]).last_items(@capacity)
  var moves = List<F64?>(), out_of_range = List<Size>()
  for tap, tower in towers {
    middle = median(@readings.map(remembered => seconds_late(tower, remembered) * @sample_rate))
    rounded = (middle + 0.5).floor()
    is_in_range = 1.0 <= rounded <= @longest
    if not is_in_range { out_of_range.push(tap) }
    target = taps[tap].target
    is_close = target == target.floor() and (target - middle).abs() <= @tolerance
    moves.push(
      if @readings.size == @capacity and is_in_range and not is_close { rounded } else { none }
    )
  }

  :accepted(moves, out_of_range)
}

pub fn seconds_late(tower: PlainTower, reading: PlainReading) -> F64 {
  celsius = reading.celsius
  vapor = reading.humidity / 100.0 * 0.00603 * (17.62 * celsius / (243.12 + celsius)).exp()
  headwind = reading.wind_speed * (reading.wind_bearing - tower.bearing).to_radians().cos()
  tower.meters / ((1.0 + 0.16 * vapor) / travel_seconds(1.0, celsius) - headwind) + tower.offset
}

fn median(values: [F64]) -> F64 {
  sorted = values.sorted()
  (sorted[(sorted.size - 1) / 2] + sorted[sorted.size / 2]) / 2.0
}
