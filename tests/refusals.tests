// The delays, towers and weather that a call refuses, and which problem it reports.
import towerdelay { DelayLine, Reading, Settings, Tower }
import ./helpers { read_out }

test "for_towers checks the temperature, the distances, the settings and then the delays" {
  var towers = [Tower { meters: 1000.0 }, Tower { meters: -1.0 }]
  even_memory = Settings { memory: 2 }
  expect DelayLine.for_towers(towers, celsius: 70.0, even_memory) fails :bad_temperature
  expect DelayLine.for_towers(towers, celsius: 30.0, even_memory) fails :bad_distance(1)
  towers[1].meters = 100.0
  expect DelayLine.for_towers(towers, celsius: 30.0, even_memory) fails :bad_setting(:memory)
  expect DelayLine.for_towers(towers, celsius: 30.0) fails :delay_out_of_range(0)
}

test "align checks a tower's delay before the next one's distance, and follow after it" {
  towers = [Tower { meters: 1000.0 }, Tower { meters: -1.0 }]
  var line = DelayLine([480.0, 480.0])
  expect line.align(towers, celsius: 70.0) fails :bad_temperature
  expect line.align(towers, celsius: 30.0) fails :delay_out_of_range(0)
  expect line.follow(towers, Reading { celsius: 30.0 }) fails :bad_distance(1)
  for tap in 0..2 {
    expect line.motion(tap) == :steady and line.delay(tap) == 480.0
  }
}

test "follow checks the reading's values, each tower in turn, and then the sensor" {
  var towers = [Tower { meters: 100.0 }, Tower { meters: 100.0 }]
  var line = DelayLine.for_towers(towers, celsius: 30.0, Settings { memory: 1 })
  read_out(edit line, towers, [30.0])

  towers = [Tower { meters: -1.0, bearing: 400.0 }, Tower { meters: -1.0 }]
  var reading = Reading { celsius: 70.0, humidity: 101.0, wind_speed: 41.0, wind_bearing: 361.0 }
  expect line.follow(towers, reading) fails :bad_temperature
  reading.celsius = 0.0
  expect line.follow(towers, reading) fails :bad_humidity
  reading.humidity = 0.0
  expect line.follow(towers, reading) fails :bad_wind_speed
  reading.wind_speed = 0.0
  expect line.follow(towers, reading) fails :bad_wind_bearing
  reading.wind_bearing = 0.0
  expect line.follow(towers, reading) fails :bad_distance(0)
  towers[0].meters = 100.0
  expect line.follow(towers, reading) fails :bad_bearing(0)
  towers[0].bearing = 0.0
  expect line.follow(towers, reading) fails :bad_distance(1)
  towers[1].meters = 100.0
  expect line.follow(towers, reading) fails :failed_sensor
}
