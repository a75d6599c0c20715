expect from_samples(1.0) == one_sample
expect from_samples(480.25) == 480 * one_sample + one_sample / 4
expect from_samples(16_777_216.0) == max_samples * one_sample

test "a number that's out of range isn't a delay" {
  expect from_samples(each(0.999, -3.0, 16_777_216.5, 1e300, 0.0 / 0.0)) is none
}

test "a delay survives a trip through a float" (delay: Delay) {
  expect from_samples(to_samples(delay)) == delay
}

expect to_ticks(-2.5) == -5 * one_sample / 2
expect to_ticks(F64.infinity()) == Int.max_value()
expect nearest_whole(one_sample / 2) == one_sample
expect nearest_whole(5 * one_sample / 2 - 1) == 2 * one_sample
expect nearest_whole(5 * one_sample / 2) == 3 * one_sample

test "a delay that rounds to a whole sample out of range is none" {
  too_long = max_samples * one_sample + one_sample / 2
  expect nearest_whole(each(Int.min_value(), one_sample / 2 - 1, too_long, Int.max_value())) is none
}

expect from_duration(2ms, 48_000) == 96 * one_sample
expect from_duration(5ms, 44_100) == 220 * one_sample + one_sample / 2
expect from_duration(-1us, 48_000) is none

// The proofs only get within a few ticks of this, and a tap has to be on a sample to be exact.
test "every whole number of samples is a delay with no fraction" {
  set_time_limit(120s)
  for samples in 1..=max_samples { expect from_samples(F64(samples)) == samples * one_sample }
}
