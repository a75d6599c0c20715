// The delays that `follow` gives to towers, from the readings that it remembers.
import towerdelay { DelayLine, Reading, Settings, Tower }
import ./helpers {
  delayed, expect_wait, hold, line_for, loud, noise, one_tower, play, read_out, second, targets,
}

test "humidity and wind give each bearing its own delay" {
  towers = [0.0, 90.0, 180.0].map(bearing => Tower { meters: 200.0, bearing })
  var line = line_for(towers, memory: 1)
  line.follow(towers, Reading {
    celsius: 30.0,
    humidity: 80.0,
    wind_speed: 4.0,
    wind_bearing: 180.0,
  })

  expect targets(line) == [27_051.0, 27_359.0, 27_675.0]
  for tap in 0..3 { expect line.motion(tap) == :waiting }
}

test "the 61st reading puts a tower on a whole sample, where it plays the mix exactly" {
  var line = DelayLine.for_towers(one_tower, celsius: 30.0)
  read_out(edit line, one_tower, List.filled(60, 30.0))
  expect line.motion(0) == :steady and line.target(0).is_near(27_505.63, 0.005)

  read_out(edit line, one_tower, [30.0])
  expect line.motion(0) == :gliding and line.target(0) == 27_506.0

  mix = noise(40_000)
  _ = play(edit line, mix[..2000])
  expect line.motion(0) == :steady
  expect play(edit line, mix[2000..])[0] == delayed(mix, 27_506)[2000..]
}

test "strays neither end a wait nor put off its deadline" {
  towers = [Tower { meters: 400.0 }]
  var line = line_for(towers, memory: 5)
  for celsius in [30.0, 30.0, 30.0, 30.0, 30.0, 26.0, 26.0] {
    read_out(edit line, towers, [celsius])
    hold(edit line, loud, second)
  }

  expect line.motion(0) == :steady and line.delay(0) == 55_011.0

  // Second 0 has the third reading of 26.
  for seconds in 0..=30 {
    read_out(edit line, towers, [if seconds > 0 and seconds % 5 == 0 { 30.0 } else { 26.0 }])
    expect line.motion(0) == :waiting and line.target(0) == 55_378.0
    if seconds < 30 { hold(edit line, loud, second) }
  }

  expect_wait(edit line, 0)
}

test "each tower has its own median, by its offset in this call" {
  var towers = [Tower { meters: 200.0 }, Tower { meters: 200.0, bearing: 180.0 }]
  var line = line_for(towers, memory: 3)
  line.follow(towers, Reading { celsius: 30.0 })
  line.follow(towers, Reading { celsius: 28.0, wind_speed: 4.0, wind_bearing: 180.0 })
  line.follow(towers, Reading { celsius: 26.0 })
  expect targets(line) == [27_506.0, 27_689.0]

  towers[0].offset = 10ms
  line.follow(towers, Reading { celsius: 30.0 })
  expect targets(line) == [27_986.0, 27_689.0]
}

test "a middle delay that's halfway between two samples is rounded up" {
  // At 44.1 kHz, each odd multiple of 5 ms ends in half a sample.
  for milliseconds in 5..2000 by 10 {
    towers = [Tower { meters: 0.0, offset: milliseconds * 1ms }]
    var line = DelayLine([1.5], Settings { sample_rate: 44_100, memory: 1 })
    read_out(edit line, towers, [30.0])
    expect line.target(0) == F64((milliseconds * 441 + 5) / 10)
  }
}

test "for_towers and align ignore bearings, and align and move leave the memory alone" {
  odd = [Tower { meters: 200.0, bearing: each(90.0, 400.0, F64.nan()) }]
  var line = line_for(odd, memory: 3)
  expect targets(line) == targets(line_for(one_tower, memory: 3))

  read_out(edit line, one_tower, [30.0, 30.0])
  line.align(odd, celsius: 0.0)
  expect line.target(0) == DelayLine.for_towers(one_tower, celsius: 0.0).target(0)
  line.move(0, 100.0)
  read_out(edit line, one_tower, [0.0])
  expect line.target(0) == 27_506.0
}

test "emptying the memory leaves a wait as it was" {
  var line = line_for(one_tower, memory: 1)
  hold(edit line, loud, second)
  line.follow(one_tower, Reading { celsius: 26.0 }, deadline: 1ms)
  line.forget_readings()
  expect_wait(edit line, 48)
  expect line.target(0) == 27_689.0
}
