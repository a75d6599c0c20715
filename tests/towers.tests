import towerdelay { DelayLine, Problem, Settings, Tower }
import ./helpers { play, second, silence }

const towers = [Tower { meters: 50.0 }, Tower { meters: 200.0, offset: 10ms }]

test "a tower's delay is the sound's travel time plus its offset" {
  // At 30 degrees, sound travels 349.02 meters in a second.
  line = DelayLine.for_towers(towers, celsius: 30.0)
  expect line.delay(0).is_near(6876.41, 0.005) and line.delay(1).is_near(27_505.63 + 480.0, 0.005)
}

test "a click leaves a tower just as the stage's click arrives" {
  var line = DelayLine.for_towers([Tower { meters: 33.13 }], 0.0, Settings { sample_rate: 44_100 })
  expect play(edit line, [i32(1_000_000)] + silence(4999))[0]
    == silence(4410) + [i32(1_000_000)] + silence(589)
}

test "as the air cools, a near tower glides and a far one waits" {
  var line = DelayLine.for_towers(towers, celsius: 30.0)
  line.align(towers, celsius: 26.0)
  expect line.motion(0) == :gliding and line.motion(1) == :waiting

  cooled = DelayLine.for_towers(towers, celsius: 26.0)
  expect line.target(0) == cooled.delay(0) and line.target(1) == cooled.delay(1)
}

test "align passes its deadline on" {
  var line = DelayLine.for_towers(towers, celsius: 30.0)
  line.align(towers, celsius: 26.0, deadline: 1ms)
  _ = play(edit line, List.filled(48, i32.max_value()))
  expect line.motion(1) == :crossfading
}

type Centimeters = Int where 100 <= it <= 50_000
type TenthsOfDegree = Int where -900 < it <= 600

test "cooler air and a longer way each add delay" (distance: Centimeters, heat: TenthsOfDegree) {
  (meters, celsius) = (F64(distance) / 100.0, F64(heat) / 10.0)
  pair = [Tower { meters }, Tower { meters: meters + 0.01 }]
  var line = DelayLine.for_towers(pair, celsius, Settings { sample_rate: 1000 })
  line.align(pair, F64(heat - 1) / 10.0)
  expect line.delay(1) > line.delay(0) and line.target(0) > line.delay(0)
}

test "a bad reading moves no tower" {
  var line = DelayLine.for_towers(towers, celsius: 30.0)
  expect line.align(towers, celsius: each(85.0, -127.0, 0.0 / 0.0)) fails :bad_temperature
  expect line.motion(0) == :steady and line.motion(1) == :steady
}

test "if the last tower no longer fits in the ring, no tower moves" {
  var line = DelayLine.for_towers(towers, celsius: 30.0, Settings { longest_delay: 585ms })
  expect line.align(towers, celsius: 20.0) fails :delay_out_of_range(1)
  expect line.motion(0) == :steady and line.motion(1) == :steady
}

test "a tower that can't be placed is refused" {
  expect DelayLine.for_towers(
    [Tower { meters: each(-1.0, 0.0 / 0.0), offset: 1s }],
    30.0,
  ) fails :bad_distance(0)
  expect DelayLine.for_towers(
    [Tower { meters: each(1.0, 1e6, F64.infinity()), offset: -5ms }],
    30.0,
  ) fails :delay_out_of_range(0)
}

test "every call's refusal names the tap at fault" {
  tap = each(0..3)
  good = List.filled(3, Tower { meters: 50.0 })
  var line = DelayLine.for_towers(good, celsius: 30.0), bad = copy good

  bad[tap].meters = -1.0
  expect DelayLine.for_towers(bad, celsius: 30.0) fails :bad_distance(tap)
  expect line.align(bad, celsius: 30.0) fails :bad_distance(tap)

  bad[tap].meters = each(0.0, 1000.0)
  expect DelayLine.for_towers(bad, celsius: 30.0) fails :delay_out_of_range(tap)
  expect line.align(bad, celsius: 30.0) fails :delay_out_of_range(tap)
  expect line.move(tap, each(0.0, 1e6)) fails :delay_out_of_range(tap)
}

test "a line isn't made from a bad reading" {
  expect DelayLine.for_towers(towers, celsius: 86.0) fails :bad_temperature
}

test "a problem says what to mend" {
  expect "{Problem.bad_setting(:glide_ppm)}" == "the setting glide_ppm is out of range"
  expect "{Problem.bad_temperature}"
    == "the air temperature has to be from -90 to 60 degrees Celsius"
  expect "{Problem.bad_distance(2)}" == "the distance for tap 2 is negative, or isn't a number"
  expect "{Problem.delay_out_of_range(3)}"
    == "tap 3 needs a delay between one sample and longest_delay"
  expect "{Problem.bad_humidity}" == "the humidity has to be from 0 to 100 percent"
  expect "{Problem.bad_wind_speed}" == "the wind's speed has to be from 0 to 40 meters per second"
  expect "{Problem.bad_wind_bearing}" == "the wind's bearing has to be from 0 to 360 degrees"
  expect "{Problem.bad_bearing(4)}" == "the bearing for tap 4 has to be from 0 to 360 degrees"
  expect "{Problem.failed_sensor}"
    == "the temperature is over 10 degrees from the median of those remembered"
}
