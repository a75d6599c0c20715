// How the towers follow the readings that a line accepts.
import towerdelay { DelayLine, Reading, Settings, Tower }
import ./helpers { delayed, hold, noise, play, read_out, targets }

const loud = i32.max_value()
const one_tower = [Tower { meters: 200.0 }]

fn line_for(towers: [Tower], memory: Int) -> DelayLine {
  DelayLine.for_towers(towers, celsius: 30.0, Settings { memory })
}

test "humidity and wind give each bearing its own delay" {
  towers = [0.0, 90.0, 180.0].map(bearing => Tower { meters: 200.0, bearing })
  var line = line_for(towers, memory: 1)
  line.follow(towers, Reading {
    celsius: 30.0,
    humidity: 80.0,
    wind_speed: 4.0,
    wind_bearing: 180.0,
  })

  expect targets(line) == [27_051.0, 27_359.0, 27_675.0]
  for tap in 0..3 { expect line.motion(tap) == :waiting }
}

test "the 61st reading puts a tower on a whole sample, where it plays the mix exactly" {
  var line = DelayLine.for_towers(one_tower, celsius: 30.0)
  read_out(edit line, one_tower, List.filled(60, 30.0))
  expect line.motion(0) == :steady and line.target(0).is_near(27_505.63, 0.005)

  read_out(edit line, one_tower, [30.0])
  expect line.motion(0) == :gliding and line.target(0) == 27_506.0

  mix = noise(40_000)
  _ = play(edit line, mix[..2000])
  expect line.motion(0) == :steady
  expect play(edit line, mix[2000..])[0] == delayed(mix, 27_506)[2000..]
}

test "a tap within the tolerance is left alone" {
  var line = line_for(one_tower, memory: 1)
  for celsius in [30.0, 29.5, 30.5] {
    read_out(edit line, one_tower, [celsius])
    expect line.target(0) == 27_506.0
  }

  read_out(edit line, one_tower, [29.4])
  expect line.target(0) == 27_533.0
}

test "only a whole sample is left alone, up to just 24 samples away" {
  (moved_to, expected) =
    each((504.0, 504.0), (505.0, 480.0), (480.5, 480.0), (456.0, 456.0), (455.0, 480.0))
  towers = [Tower { meters: 0.0, offset: 10ms }]
  var line = line_for(towers, memory: 1)
  line.move(0, moved_to)
  read_out(edit line, towers, [30.0])
  expect line.target(0) == expected
}

test "strays neither end a wait nor put off its deadline" {
  towers = [Tower { meters: 400.0 }]
  var line = line_for(towers, memory: 5)
  for celsius in [30.0, 30.0, 30.0, 30.0, 30.0, 26.0, 26.0] {
    read_out(edit line, towers, [celsius])
    hold(edit line, loud, 48_000)
  }

  expect line.motion(0) == :steady and line.delay(0) == 55_011.0

  // Second 0 has the third reading of 26.
  for second in 0..=30 {
    read_out(edit line, towers, [if second > 0 and second % 5 == 0 { 30.0 } else { 26.0 }])
    expect line.motion(0) == :waiting and line.target(0) == 55_378.0
    hold(edit line, loud, if second < 30 { 48_000 } else { 1 })
  }

  expect line.motion(0) == :crossfading
}

test "each tower has its own median, by its offset in this call" {
  var towers = [Tower { meters: 200.0 }, Tower { meters: 200.0, bearing: 180.0 }]
  var line = line_for(towers, memory: 3)
  line.follow(towers, Reading { celsius: 30.0 })
  line.follow(towers, Reading { celsius: 28.0, wind_speed: 4.0, wind_bearing: 180.0 })
  line.follow(towers, Reading { celsius: 26.0 })
  expect targets(line) == [27_506.0, 27_689.0]

  towers[0].offset = 10ms
  line.follow(towers, Reading { celsius: 30.0 })
  expect targets(line) == [27_986.0, 27_689.0]
}

test "a failed sensor is refused until the memory is emptied" {
  var line = line_for(one_tower, memory: 3)
  read_out(edit line, one_tower, [30.0, 30.0, 30.0])
  for celsius in [0.0, 19.9, 40.1] {
    for _ in 0..10 {
      expect line.follow(one_tower, Reading { celsius }) fails :failed_sensor
    }
  }

  read_out(edit line, one_tower, [20.0])
  expect line.target(0) == 27_506.0

  line.forget_readings()
  read_out(edit line, one_tower, [0.0, 0.0])
  expect line.target(0) == 27_506.0
  read_out(edit line, one_tower, [0.0])
  expect line.target(0) == 28_977.0
}

test "a reading is refused if a middle delay would no longer fit" {
  towers = [Tower { meters: 100.0 }, Tower { meters: 208.0 }]
  var line = DelayLine.for_towers(towers, 30.0, Settings { memory: 3, longest_delay: 600ms })
  read_out(edit line, towers, [30.0, 30.0, 25.0])
  expect targets(line) == [13_753.0, 28_606.0]

  expect line.follow(towers, Reading { celsius: 25.0 }) fails :delay_out_of_range(1)
  expect targets(line) == [13_753.0, 28_606.0]
  read_out(edit line, towers, [30.0])
  expect targets(line) == [13_753.0, 28_606.0]
}

test "a bad value is refused, and doesn't help to fill the memory" {
  var line = line_for(one_tower, memory: 3)
  read_out(edit line, one_tower, [30.0])
  (good, nan) = (Reading { celsius: 30.0 }, F64.nan())
  for celsius in [60.1, -90.1, nan] {
    expect line.follow(one_tower, Reading { celsius }) fails :bad_temperature
  }

  for humidity in [100.1, -0.1, nan] {
    expect line.follow(one_tower, Reading { ..good, humidity }) fails :bad_humidity
  }

  for wind_speed in [-1.0, 40.1, nan] {
    expect line.follow(one_tower, Reading { ..good, wind_speed }) fails :bad_wind_speed
  }

  for bearing in [360.1, -0.1, nan] {
    expect line.follow(one_tower, Reading { ..good, wind_bearing: bearing }) fails :bad_wind_bearing
    expect line.follow([Tower { meters: 200.0, bearing }], good) fails :bad_bearing(0)
  }

  for meters in [-1.0, nan] {
    expect line.follow([Tower { meters }], good) fails :bad_distance(0)
  }

  read_out(edit line, one_tower, [30.0])
  expect line.motion(0) == :steady
  read_out(edit line, one_tower, [30.0])
  expect line.target(0) == 27_506.0
}

test "a bad memory or tolerance is refused" {
  memory = each(-1, 0, 2, 254, 256, 257)
  expect DelayLine([], Settings { memory }) fails :bad_setting(:memory)
  expect DelayLine.for_towers(one_tower, 30.0, Settings { memory }) fails :bad_setting(:memory)
  expect DelayLine([], Settings { tolerance: -1us }) fails :bad_setting(:tolerance)
}
