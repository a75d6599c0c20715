import math { tau }

const half = one_sample / 2

fn played(history: [i32], delay: Delay, frames: Size) -> List<i32> {
  var out = List.filled(frames, i32(0))
  steady(history, delay, edit out)
  out
}

test "a whole-sample delay copies the sound" {
  expect played([1, 2, 3, 4, 5, 6, 7], 2 * one_sample, 3) == [3, 4, 5]
}

test "half a sample weighs its neighbors by -1, 9, 9 and -1 sixteenths" {
  expect played([0, 0, 0, 1600, 0, 0, 0], one_sample + half, 4) == [-100, 900, 900, -100]
}

test "a ramp is delayed by just the fraction" {
  expect played([0, 1000, 2000, 3000], one_sample + one_sample / 4, 1) == [1750]
}

test "a constant level is kept exactly" (level: i32, t: Fraction) {
  expect played([level; 4], one_sample + t, 1) == [level]
}

test "a peak past full scale clips, and doesn't wrap" {
  (low, high) = (i32.min_value(), i32.max_value())
  expect played([low, high, high, low], one_sample + half, 1) == [high]
  expect played([high, low, low, high], one_sample + half, 1) == [low]
}

fn kilohertz_tone(frame: F64) -> F64 { 2e9 * (tau * frame / 48.0).sin() }

test "a 1 kHz tone at 48 kHz is within -80 dB of the true delayed tone" (t: Fraction) {
  history = List.filled_by(60, frame => i32(kilohertz_tone(F64(frame)).to_int() else never))
  for k, sample in played(history, 10 * one_sample + t, 48) {
    ideal = kilohertz_tone(F64(12 + k) - 10.0 - F64(t) / F64(one_sample))
    expect (F64(sample) - ideal).abs() < 2e9 / 1e4
  }
}

fn power(samples: [i32]) -> F64 { samples.sum(sample => F64(sample) * F64(sample)) }

// How much quieter a tone is at 48 kHz for being played between samples.
fn decibels_lost(kilohertz: F64, t: Fraction) -> F64 {
  history = List.filled_by(60, k => i32(kilohertz_tone(kilohertz * F64(k)).to_int() else never))
  10.0 * (power(history[..48]) / power(played(history, 10 * one_sample + t, 48))).log10()
}

test "the treble lost is worst halfway between samples, and is the README's" (t: Fraction) {
  (kilohertz, stated) = each((10.0, "0.5"), (15.0, "2.5"))
  expect decibels_lost(kilohertz, half).to_fixed(1) == stated
  expect decibels_lost(kilohertz, t) <= decibels_lost(kilohertz, half) + 1e-6
}

test "a crossfade of any length is a straight line to its last frame" {
  length = each(1, 2, 511, 512, 2400, 4800, 96_000, (1 << 20) + 1, max_samples - 1, max_samples)
  done = each(0, length / 3, length / 2, length - 1)
  var out = [i32.min_value()]
  blend([i32.max_value()], Fade { from: one_sample, done, length }, edit out)
  share = F64(done + 1) / F64(length + 1)
  expect (F64(out[0]) - (-2_147_483_648.0 + share * 4_294_967_295.0)).abs() <= 9.0
}
