// When `follow` leaves a tap alone, and when it moves it.
import random
import towerdelay { DelayLine, Motion, Reading, Settings, Tower }
import ./helpers { hold, line_for, loud, music, one_tower, read_out, second }

test "a tap within the tolerance is left alone" {
  var line = line_for(one_tower, memory: 1)
  for celsius in [30.0, 29.5, 30.5] {
    read_out(edit line, one_tower, [celsius])
    expect line.target(0) == 27_506.0
  }

  read_out(edit line, one_tower, [29.4])
  expect line.target(0) == 27_533.0
}

test "only a whole sample is left alone, up to just 24 samples away" {
  (moved_to, expected) =
    each((504.0, 504.0), (505.0, 480.0), (480.5, 480.0), (456.0, 456.0), (455.0, 480.0))
  towers = [Tower { meters: 0.0, offset: 10ms }]
  var line = line_for(towers, memory: 1)
  line.move(0, moved_to)
  read_out(edit line, towers, [30.0])
  expect line.target(0) == expected
}

test "the tolerance isn't rounded to frames" {
  // At 44.1 kHz, 500 us is 22.05 samples, and 10 ms is 441.
  (offset, is_left_alone) =
    each((10_500us, true), (10_501us, false), (9500us, true), (9499us, false))
  var line = DelayLine([441.0], Settings { sample_rate: 44_100, memory: 1 })
  read_out(edit line, [Tower { meters: 0.0, offset }], [30.0])
  expect (line.target(0) == 441.0) == is_left_alone
}

test "the tolerance can be nothing, or longer than any delay" {
  (tolerance, expected) = each((0s, 27_506.0), (Duration.from_seconds(Int.max_value()), 27_505.0))
  var line = DelayLine([27_505.0], Settings { memory: 1, tolerance })
  read_out(edit line, one_tower, [30.0])
  expect line.target(0) == expected
}

test "a tap that's left alone keeps its deadline, and one that's moved takes a sooner one" {
  (celsius, motion) = each((26.1, Motion.waiting), (25.0, Motion.crossfading))
  var line = line_for(one_tower, memory: 1)
  hold(edit line, loud, second)
  read_out(edit line, one_tower, [26.0])
  line.follow(one_tower, Reading { celsius }, deadline: 0s)
  hold(edit line, loud, 1)
  expect line.motion(0) == motion
}

test "with no tolerance, the same reading again gives a waiting tap its sooner deadline" {
  (settings, motion) = each(
    (Settings { memory: 1, tolerance: 0s }, Motion.crossfading),
    (Settings { memory: 1 }, Motion.waiting),
  )

  var line = DelayLine.for_towers(one_tower, celsius: 30.0, settings)
  hold(edit line, music, second)
  read_out(edit line, one_tower, [26.0])
  expect line.motion(0) == :waiting and line.target(0) == 27_689.0
  line.follow(one_tower, Reading { celsius: 26.0 }, deadline: 0s)
  hold(edit line, music, 1)
  expect line.motion(0) == motion
}

test "a reading undoes a trim by hand, but keeps one that's in the offset" {
  var line = line_for(one_tower, memory: 1)
  read_out(edit line, one_tower, [30.0])
  line.move(0, 27_746.0)
  read_out(edit line, one_tower, [30.0])
  expect line.target(0) == 27_506.0

  for _ in 0..10 {
    read_out(edit line, [Tower { meters: 200.0, offset: 5ms }], [30.0])
    expect line.target(0) == 27_746.0
  }
}

test "an hour of a jittery sensor moves a tower just once" {
  towers = [Tower { meters: 220.0 }]
  var line = DelayLine.for_towers(towers, celsius: 30.0), rng = random.new(1), seen = List<F64>()
  for _ in 0..3600 {
    read_out(edit line, towers, [29.9 + 0.2 * rng.float()])
    seen.push_unique(line.target(0))
  }

  expect seen[1..] == [30_256.0]
}
