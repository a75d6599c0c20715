// The changes of temperature that `follow` takes for a failed sensor.
import towerdelay { DelayLine, Reading }
import ./helpers { line_for, one_tower, read_out }

test "a failed sensor is refused until the memory is emptied" {
  var line = line_for(one_tower, memory: 3)
  read_out(edit line, one_tower, [30.0, 30.0, 30.0])
  for celsius in [0.0, 19.9, 40.1] {
    for _ in 0..10 {
      expect line.follow(one_tower, Reading { celsius }) fails :failed_sensor
    }
  }

  read_out(edit line, one_tower, [20.0])
  expect line.target(0) == 27_506.0

  line.forget_readings()
  read_out(edit line, one_tower, [0.0, 0.0])
  expect line.target(0) == 27_506.0
  read_out(edit line, one_tower, [0.0])
  expect line.target(0) == 28_977.0
}

test "a line with no towers still remembers readings, and refuses a failed sensor's" {
  var line = line_for([], memory: 1)
  read_out(edit line, [], [30.0])
  expect line.follow([], Reading { celsius: 19.0 }) fails :failed_sensor
  line.forget_readings()
  expect line.follow([], Reading { celsius: 19.0 }) succeeds
}

// A thunderstorm, on a station that reports each minute.
fn storm(count: Int) -> Reading { Reading { celsius: max(30.0 - 0.33 * F64(count), 18.0) } }

test "a steady fall is taken for a failed sensor, until the memory is emptied" {
  var line = DelayLine.for_towers(one_tower, celsius: 30.0)
  read_out(edit line, one_tower, List.filled(61, 30.0))
  for count in 1..=30 { line.follow(one_tower, storm(count)) }
  for count in 31..=100 {
    expect line.follow(one_tower, storm(count)) fails :failed_sensor
  }

  expect line.target(0) == 27_506.0

  line.forget_readings()
  read_out(edit line, one_tower, List.filled(61, 18.0))
  expect line.target(0) == 28_067.0
}

test "a shorter memory follows the same fall" {
  var line = line_for(one_tower, memory: 11)
  read_out(edit line, one_tower, List.filled(61, 30.0))
  for count in 1..=100 { line.follow(one_tower, storm(count)) }
  expect line.target(0) == 28_061.0
}

test "a steady change is refused just when it's over 20 / (memory + 1) degrees a reading" {
  (memory, direction, share) = (each(1, 3, 11, 61, 255), each(-1.0, 1.0), each(1.0, 1.001))
  step = direction * share * 20.0 / F64(memory + 1)
  var line = line_for(one_tower, memory)
  read_out(edit line, one_tower, List.filled(memory, 0.0))
  temperatures = List.filled_by(2 * memory, count => step * F64(count + 1))
  if share == 1.0 {
    read_out(edit line, one_tower, temperatures)
  } else {
    read_out(edit line, one_tower, temperatures[..memory / 2])
    for celsius in temperatures[memory / 2..] {
      expect line.follow(one_tower, Reading { celsius }) fails :failed_sensor
    }
  }
}
