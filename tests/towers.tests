// The delays that `for_towers` and `align` give to towers.
import towerdelay { DelayLine, Settings, Tower }
import ./helpers { play, silence, two_towers }

test "a tower's delay is the sound's travel time plus its offset" {
  // At 30 degrees, sound travels 349.02 meters in a second.
  line = DelayLine.for_towers(two_towers, celsius: 30.0)
  expect line.delay(0).is_near(6876.41, 0.005) and line.delay(1).is_near(27_505.63 + 480.0, 0.005)
}

test "a click leaves a tower just as the stage's click arrives" {
  var line = DelayLine.for_towers([Tower { meters: 33.13 }], 0.0, Settings { sample_rate: 44_100 })
  expect play(edit line, [i32(1_000_000)] + silence(4999))[0]
    == silence(4410) + [i32(1_000_000)] + silence(589)
}

test "as the air cools, a near tower glides and a far one waits" {
  var line = DelayLine.for_towers(two_towers, celsius: 30.0)
  line.align(two_towers, celsius: 26.0)
  expect line.motion(0) == :gliding and line.motion(1) == :waiting

  cooled = DelayLine.for_towers(two_towers, celsius: 26.0)
  expect line.target(0) == cooled.delay(0) and line.target(1) == cooled.delay(1)
}

type Centimeters = Int where 100 <= it <= 50_000
type TenthsOfDegree = Int where -900 < it <= 600

test "cooler air and a longer way each add delay" (distance: Centimeters, heat: TenthsOfDegree) {
  (meters, celsius) = (F64(distance) / 100.0, F64(heat) / 10.0)
  pair = [Tower { meters }, Tower { meters: meters + 0.01 }]
  var line = DelayLine.for_towers(pair, celsius, Settings { sample_rate: 1000 })
  line.align(pair, F64(heat - 1) / 10.0)
  expect line.delay(1) > line.delay(0) and line.target(0) > line.delay(0)
}
