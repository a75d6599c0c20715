// How the towers follow the readings that a line accepts.
import random
import towerdelay { DelayLine, Motion, Reading, Settings, Tower }
import ./helpers {
  delayed, expect_wait, hold, line_for, loud, music, noise, one_tower, play, read_out, second,
  targets,
}

test "humidity and wind give each bearing its own delay" {
  towers = [0.0, 90.0, 180.0].map(bearing => Tower { meters: 200.0, bearing })
  var line = line_for(towers, memory: 1)
  line.follow(towers, Reading {
    celsius: 30.0,
    humidity: 80.0,
    wind_speed: 4.0,
    wind_bearing: 180.0,
  })

  expect targets(line) == [27_051.0, 27_359.0, 27_675.0]
  for tap in 0..3 { expect line.motion(tap) == :waiting }
}

test "the 61st reading puts a tower on a whole sample, where it plays the mix exactly" {
  var line = DelayLine.for_towers(one_tower, celsius: 30.0)
  read_out(edit line, one_tower, List.filled(60, 30.0))
  expect line.motion(0) == :steady and line.target(0).is_near(27_505.63, 0.005)

  read_out(edit line, one_tower, [30.0])
  expect line.motion(0) == :gliding and line.target(0) == 27_506.0

  mix = noise(40_000)
  _ = play(edit line, mix[..2000])
  expect line.motion(0) == :steady
  expect play(edit line, mix[2000..])[0] == delayed(mix, 27_506)[2000..]
}

test "a tap within the tolerance is left alone" {
  var line = line_for(one_tower, memory: 1)
  for celsius in [30.0, 29.5, 30.5] {
    read_out(edit line, one_tower, [celsius])
    expect line.target(0) == 27_506.0
  }

  read_out(edit line, one_tower, [29.4])
  expect line.target(0) == 27_533.0
}

test "only a whole sample is left alone, up to just 24 samples away" {
  (moved_to, expected) =
    each((504.0, 504.0), (505.0, 480.0), (480.5, 480.0), (456.0, 456.0), (455.0, 480.0))
  towers = [Tower { meters: 0.0, offset: 10ms }]
  var line = line_for(towers, memory: 1)
  line.move(0, moved_to)
  read_out(edit line, towers, [30.0])
  expect line.target(0) == expected
}

test "a reading undoes a trim by hand, but keeps one that's in the offset" {
  var line = line_for(one_tower, memory: 1)
  read_out(edit line, one_tower, [30.0])
  line.move(0, 27_746.0)
  read_out(edit line, one_tower, [30.0])
  expect line.target(0) == 27_506.0

  for _ in 0..10 {
    read_out(edit line, [Tower { meters: 200.0, offset: 5ms }], [30.0])
    expect line.target(0) == 27_746.0
  }
}

test "strays neither end a wait nor put off its deadline" {
  towers = [Tower { meters: 400.0 }]
  var line = line_for(towers, memory: 5)
  for celsius in [30.0, 30.0, 30.0, 30.0, 30.0, 26.0, 26.0] {
    read_out(edit line, towers, [celsius])
    hold(edit line, loud, second)
  }

  expect line.motion(0) == :steady and line.delay(0) == 55_011.0

  // Second 0 has the third reading of 26.
  for seconds in 0..=30 {
    read_out(edit line, towers, [if seconds > 0 and seconds % 5 == 0 { 30.0 } else { 26.0 }])
    expect line.motion(0) == :waiting and line.target(0) == 55_378.0
    if seconds < 30 { hold(edit line, loud, second) }
  }

  expect_wait(edit line, 0)
}

test "each tower has its own median, by its offset in this call" {
  var towers = [Tower { meters: 200.0 }, Tower { meters: 200.0, bearing: 180.0 }]
  var line = line_for(towers, memory: 3)
  line.follow(towers, Reading { celsius: 30.0 })
  line.follow(towers, Reading { celsius: 28.0, wind_speed: 4.0, wind_bearing: 180.0 })
  line.follow(towers, Reading { celsius: 26.0 })
  expect targets(line) == [27_506.0, 27_689.0]

  towers[0].offset = 10ms
  line.follow(towers, Reading { celsius: 30.0 })
  expect targets(line) == [27_986.0, 27_689.0]
}

test "a failed sensor is refused until the memory is emptied" {
  var line = line_for(one_tower, memory: 3)
  read_out(edit line, one_tower, [30.0, 30.0, 30.0])
  for celsius in [0.0, 19.9, 40.1] {
    for _ in 0..10 {
      expect line.follow(one_tower, Reading { celsius }) fails :failed_sensor
    }
  }

  read_out(edit line, one_tower, [20.0])
  expect line.target(0) == 27_506.0

  line.forget_readings()
  read_out(edit line, one_tower, [0.0, 0.0])
  expect line.target(0) == 27_506.0
  read_out(edit line, one_tower, [0.0])
  expect line.target(0) == 28_977.0
}

// A thunderstorm, on a station that reports each minute.
fn storm(count: Int) -> Reading { Reading { celsius: max(30.0 - 0.33 * F64(count), 18.0) } }

test "a steady fall is taken for a failed sensor, until the memory is emptied" {
  var line = DelayLine.for_towers(one_tower, celsius: 30.0)
  read_out(edit line, one_tower, List.filled(61, 30.0))
  for count in 1..=30 { line.follow(one_tower, storm(count)) }
  for count in 31..=100 {
    expect line.follow(one_tower, storm(count)) fails :failed_sensor
  }

  expect line.target(0) == 27_506.0

  line.forget_readings()
  read_out(edit line, one_tower, List.filled(61, 18.0))
  expect line.target(0) == 28_067.0
}

test "a shorter memory follows the same fall" {
  var line = line_for(one_tower, memory: 11)
  read_out(edit line, one_tower, List.filled(61, 30.0))
  for count in 1..=100 { line.follow(one_tower, storm(count)) }
  expect line.target(0) == 28_061.0
}

test "a steady change is refused just when it's over 20 / (memory + 1) degrees a reading" {
  (memory, direction, share) = (each(1, 3, 11, 61, 255), each(-1.0, 1.0), each(1.0, 1.001))
  step = direction * share * 20.0 / F64(memory + 1)
  var line = line_for(one_tower, memory)
  read_out(edit line, one_tower, List.filled(memory, 0.0))
  temperatures = List.filled_by(2 * memory, count => step * F64(count + 1))
  if share == 1.0 {
    read_out(edit line, one_tower, temperatures)
  } else {
    read_out(edit line, one_tower, temperatures[..memory / 2])
    for celsius in temperatures[memory / 2..] {
      expect line.follow(one_tower, Reading { celsius }) fails :failed_sensor
    }
  }
}

test "a middle delay that's halfway between two samples is rounded up" {
  // At 44.1 kHz, each odd multiple of 5 ms ends in half a sample.
  for milliseconds in 5..2000 by 10 {
    towers = [Tower { meters: 0.0, offset: milliseconds * 1ms }]
    var line = DelayLine([1.5], Settings { sample_rate: 44_100, memory: 1 })
    read_out(edit line, towers, [30.0])
    expect line.target(0) == F64((milliseconds * 441 + 5) / 10)
  }
}

test "the tolerance isn't rounded to frames" {
  // At 44.1 kHz, 500 us is 22.05 samples, and 10 ms is 441.
  (offset, is_left_alone) =
    each((10_500us, true), (10_501us, false), (9500us, true), (9499us, false))
  var line = DelayLine([441.0], Settings { sample_rate: 44_100, memory: 1 })
  read_out(edit line, [Tower { meters: 0.0, offset }], [30.0])
  expect (line.target(0) == 441.0) == is_left_alone
}

test "the tolerance can be nothing, or longer than any delay" {
  (tolerance, expected) = each((0s, 27_506.0), (Duration.from_seconds(Int.max_value()), 27_505.0))
  var line = DelayLine([27_505.0], Settings { memory: 1, tolerance })
  read_out(edit line, one_tower, [30.0])
  expect line.target(0) == expected
}

test "a tap that's left alone keeps its deadline, and one that's moved takes a sooner one" {
  (celsius, motion) = each((26.1, Motion.waiting), (25.0, Motion.crossfading))
  var line = line_for(one_tower, memory: 1)
  hold(edit line, loud, second)
  read_out(edit line, one_tower, [26.0])
  line.follow(one_tower, Reading { celsius }, deadline: 0s)
  hold(edit line, loud, 1)
  expect line.motion(0) == motion
}

test "it's the rounded middle delay that has to fit" {
  settings = Settings { sample_rate: 1000, longest_delay: 10ms, memory: 1 }
  var line = DelayLine([5.0], settings)
  for (offset, target) in [(500us, 1.0), (10_499us, 10.0)] {
    read_out(edit line, [Tower { meters: 0.0, offset }], [30.0])
    expect line.target(0) == target
  }

  // The tap is within the tolerance of the second of these, but that doesn't excuse it.
  tower = Tower { meters: 0.0, offset: each(499us, 10_500us) }
  expect line.follow([tower], Reading { celsius: 30.0 }) fails :delay_out_of_range(0)
}

test "the older calls ignore bearings, and leave the memory alone" {
  odd = [Tower { meters: 200.0, bearing: each(90.0, 400.0, F64.nan()) }]
  var line = line_for(odd, memory: 3)
  expect targets(line) == targets(line_for(one_tower, memory: 3))

  read_out(edit line, one_tower, [30.0, 30.0])
  line.align(odd, celsius: 0.0)
  expect line.target(0) == DelayLine.for_towers(one_tower, celsius: 0.0).target(0)
  line.move(0, 100.0)
  read_out(edit line, one_tower, [0.0])
  expect line.target(0) == 27_506.0
}

test "emptying the memory leaves a wait as it was" {
  var line = line_for(one_tower, memory: 1)
  hold(edit line, loud, second)
  line.follow(one_tower, Reading { celsius: 26.0 }, deadline: 1ms)
  line.forget_readings()
  expect_wait(edit line, 48)
  expect line.target(0) == 27_689.0
}

test "an hour of a jittery sensor moves a tower just once" {
  towers = [Tower { meters: 220.0 }]
  var line = DelayLine.for_towers(towers, celsius: 30.0), rng = random.new(1), seen = List<F64>()
  for _ in 0..3600 {
    read_out(edit line, towers, [29.9 + 0.2 * rng.float()])
    seen.push_unique(line.target(0))
  }

  expect seen[1..] == [30_256.0]
}

test "a line with no towers still remembers readings, and refuses a failed sensor's" {
  var line = line_for([], memory: 1)
  read_out(edit line, [], [30.0])
  expect line.follow([], Reading { celsius: 19.0 }) fails :failed_sensor
  line.forget_readings()
  expect line.follow([], Reading { celsius: 19.0 }) succeeds
}

test "with no tolerance, the same reading again gives a waiting tap its sooner deadline" {
  (settings, motion) = each(
    (Settings { memory: 1, tolerance: 0s }, Motion.crossfading),
    (Settings { memory: 1 }, Motion.waiting),
  )

  var line = DelayLine.for_towers(one_tower, celsius: 30.0, settings)
  hold(edit line, music, second)
  read_out(edit line, one_tower, [26.0])
  expect line.motion(0) == :waiting and line.target(0) == 27_689.0
  line.follow(one_tower, Reading { celsius: 26.0 }, deadline: 0s)
  hold(edit line, music, 1)
  expect line.motion(0) == motion
}
