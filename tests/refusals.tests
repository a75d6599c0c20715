// The delays, towers and weather that a call refuses, and which problem it reports.
import towerdelay { DelayLine, Problem, Reading, Settings, Tower }
import ./helpers { line_for, one_kilohertz, one_tower, read_out, targets, two_towers }

test "a delay that would read unwritten or overwritten sound is refused" {
  bad = each(0.0, 0.99, -1.0, 300.01, 1e300, 0.0 / 0.0)
  expect DelayLine([5.0, bad], one_kilohertz) fails :delay_out_of_range(1)
}

test "a refused move changes nothing" {
  var line = DelayLine([10.0], one_kilohertz)
  line.move(0, 11.0)
  expect line.move(0, each(0.5, 300.5, 0.0 / 0.0)) fails :delay_out_of_range(0)
  expect line.target(0) == 11.0
}

test "for_towers refuses a bad temperature" {
  expect DelayLine.for_towers(two_towers, celsius: 86.0) fails :bad_temperature
}

test "align refuses a bad temperature, and moves no tower" {
  var line = DelayLine.for_towers(two_towers, celsius: 30.0)
  expect line.align(two_towers, celsius: each(85.0, -127.0, 0.0 / 0.0)) fails :bad_temperature
  expect line.motion(0) == :steady and line.motion(1) == :steady
}

test "if the last tower no longer fits in the ring, no tower moves" {
  var line = DelayLine.for_towers(two_towers, celsius: 30.0, Settings { longest_delay: 585ms })
  expect line.align(two_towers, celsius: 20.0) fails :delay_out_of_range(1)
  expect line.motion(0) == :steady and line.motion(1) == :steady
}

test "a tower that can't be placed is refused" {
  expect DelayLine.for_towers(
    [Tower { meters: each(-1.0, 0.0 / 0.0), offset: 1s }],
    30.0,
  ) fails :bad_distance(0)
  expect DelayLine.for_towers(
    [Tower { meters: each(1.0, 1e6, F64.infinity()), offset: -5ms }],
    30.0,
  ) fails :delay_out_of_range(0)
}

test "for_towers, align and move name the tap at fault" {
  tap = each(0..3)
  good = List.filled(3, Tower { meters: 50.0 })
  var line = DelayLine.for_towers(good, celsius: 30.0), bad = copy good

  bad[tap].meters = -1.0
  expect DelayLine.for_towers(bad, celsius: 30.0) fails :bad_distance(tap)
  expect line.align(bad, celsius: 30.0) fails :bad_distance(tap)

  bad[tap].meters = each(0.0, 1000.0)
  expect DelayLine.for_towers(bad, celsius: 30.0) fails :delay_out_of_range(tap)
  expect line.align(bad, celsius: 30.0) fails :delay_out_of_range(tap)
  expect line.move(tap, each(0.0, 1e6)) fails :delay_out_of_range(tap)
}

test "follow refuses a bad value, which doesn't help to fill the memory" {
  var line = line_for(one_tower, memory: 3)
  read_out(edit line, one_tower, [30.0])
  (good, nan) = (Reading { celsius: 30.0 }, F64.nan())
  for celsius in [60.1, -90.1, nan] {
    expect line.follow(one_tower, Reading { celsius }) fails :bad_temperature
  }

  for humidity in [100.1, -0.1, nan] {
    expect line.follow(one_tower, Reading { ..good, humidity }) fails :bad_humidity
  }

  for wind_speed in [-1.0, 40.1, nan] {
    expect line.follow(one_tower, Reading { ..good, wind_speed }) fails :bad_wind_speed
  }

  for bearing in [360.1, -0.1, nan] {
    expect line.follow(one_tower, Reading { ..good, wind_bearing: bearing }) fails :bad_wind_bearing
    expect line.follow([Tower { meters: 200.0, bearing }], good) fails :bad_bearing(0)
  }

  for meters in [-1.0, nan] {
    expect line.follow([Tower { meters }], good) fails :bad_distance(0)
  }

  read_out(edit line, one_tower, [30.0])
  expect line.motion(0) == :steady
  read_out(edit line, one_tower, [30.0])
  expect line.target(0) == 27_506.0
}

test "follow accepts each value at both ends of its range" {
  towers = [Tower { meters: 200.0, bearing: each(0.0, 360.0) }]
  var line = line_for(towers, memory: 1)
  reading = Reading {
    celsius: each(-90.0, 60.0),
    humidity: each(0.0, 100.0),
    wind_speed: each(0.0, 40.0),
    wind_bearing: each(0.0, 360.0),
  }

  line.follow(towers, reading)
  expect line.motion(0) == :waiting
}

test "follow names the tap that it refuses, and moves no other" {
  tap = each(0..3)
  good = List.filled(3, Tower { meters: 50.0 })
  var line = line_for(good, memory: 1), bad = copy good
  (tower, problem) = each(
    (Tower { meters: -1.0 }, Problem.bad_distance(tap)),
    (Tower { meters: 50.0, bearing: 361.0 }, Problem.bad_bearing(tap)),
  )

  bad[tap] = tower
  expect line.follow(bad, Reading { celsius: 20.0 }) fails problem
  expect targets(line) == targets(line_for(good, memory: 1))
}

test "for_towers checks the temperature, the distances, the settings and then the delays" {
  var towers = [Tower { meters: 1000.0 }, Tower { meters: -1.0 }]
  even_memory = Settings { memory: 2 }
  expect DelayLine.for_towers(towers, celsius: 70.0, even_memory) fails :bad_temperature
  expect DelayLine.for_towers(towers, celsius: 30.0, even_memory) fails :bad_distance(1)
  towers[1].meters = 100.0
  expect DelayLine.for_towers(towers, celsius: 30.0, even_memory) fails :bad_setting(:memory)
  expect DelayLine.for_towers(towers, celsius: 30.0) fails :delay_out_of_range(0)
}

test "align checks a tower's delay before the next one's distance, and follow after it" {
  towers = [Tower { meters: 1000.0 }, Tower { meters: -1.0 }]
  var line = DelayLine([480.0, 480.0])
  expect line.align(towers, celsius: 70.0) fails :bad_temperature
  expect line.align(towers, celsius: 30.0) fails :delay_out_of_range(0)
  expect line.follow(towers, Reading { celsius: 30.0 }) fails :bad_distance(1)
  for tap in 0..2 {
    expect line.motion(tap) == :steady and line.delay(tap) == 480.0
  }
}

test "follow checks the reading's values, each tower in turn, and then the sensor" {
  var towers = [Tower { meters: 100.0 }, Tower { meters: 100.0 }]
  var line = DelayLine.for_towers(towers, celsius: 30.0, Settings { memory: 1 })
  read_out(edit line, towers, [30.0])

  towers = [Tower { meters: -1.0, bearing: 400.0 }, Tower { meters: -1.0 }]
  var reading = Reading { celsius: 70.0, humidity: 101.0, wind_speed: 41.0, wind_bearing: 361.0 }
  expect line.follow(towers, reading) fails :bad_temperature
  reading.celsius = 0.0
  expect line.follow(towers, reading) fails :bad_humidity
  reading.humidity = 0.0
  expect line.follow(towers, reading) fails :bad_wind_speed
  reading.wind_speed = 0.0
  expect line.follow(towers, reading) fails :bad_wind_bearing
  reading.wind_bearing = 0.0
  expect line.follow(towers, reading) fails :bad_distance(0)
  towers[0].meters = 100.0
  expect line.follow(towers, reading) fails :bad_bearing(0)
  towers[0].bearing = 0.0
  expect line.follow(towers, reading) fails :bad_distance(1)
  towers[1].meters = 100.0
  expect line.follow(towers, reading) fails :failed_sensor
}

test "a problem says what to mend" {
  expect "{Problem.bad_setting(:glide_ppm)}" == "the setting glide_ppm is out of range"
  expect "{Problem.bad_temperature}"
    == "the air temperature has to be from -90 to 60 degrees Celsius"
  expect "{Problem.bad_distance(2)}" == "the distance for tap 2 is negative, or isn't a number"
  expect "{Problem.delay_out_of_range(3)}"
    == "tap 3 needs a delay between one sample and longest_delay"
  expect "{Problem.bad_humidity}" == "the humidity has to be from 0 to 100 percent"
  expect "{Problem.bad_wind_speed}" == "the wind's speed has to be from 0 to 40 meters per second"
  expect "{Problem.bad_wind_bearing}" == "the wind's bearing has to be from 0 to 360 degrees"
  expect "{Problem.bad_bearing(4)}" == "the bearing for tap 4 has to be from 0 to 360 degrees"
  expect "{Problem.failed_sensor}"
    == "the temperature is over 10 degrees from the median of those remembered"
}
