test "the speed of sound matches the published table for dry air" {
  (celsius, published) = each((-10.0, 325.18), (0.0, 331.30), (20.0, 343.21), (35.0, 351.88))
  expect (speed_of_sound(celsius) - published).abs() < 0.01
}

test "the readings of a broken sensor aren't temperatures" {
  expect Celsius.of(each(85.0, -127.0, -273.15, F64.infinity(), 0.0 / 0.0)) is none
}

test "a temperature is believed from -90 to 60 degrees, and no further" {
  expect Celsius.of(each(-90.0, 60.0)) is not none
  expect Celsius.of(each(-90.000_001, 60.000_001)) is none
}

test "a warm evening in Fahrenheit isn't believed" {
  expect Celsius.of(F64(each(61..=110))) is none
}

test "dry, still air has the dry speed in every direction" {
  celsius = each(-90.0, 0.0, 30.0, 60.0)
  air = Air(celsius, humidity: 0.0, wind_speed: 0.0, wind_bearing: 45.0)
  expect air.speed_toward(Heading(each(0.0, 45.0, 200.0, 360.0))) == speed_of_sound(celsius)
}

test "on a humid night, sound reaches 220 m some 3.6 ms sooner" {
  humid = Air(30.0, humidity: 85.0, wind_speed: 0.0, wind_bearing: 0.0)
  expect (220.0 / 349.02 - 220.0 / humid.speed_toward(Heading(0.0))).is_near(0.0036, 0.0001)
}

test "the wind takes off its speed times the cosine between the two bearings" {
  (wind_bearing, bearing) = (F64(15 * each(0..=24)), each(0.0, 37.5, 90.0, 180.0, 301.0, 360.0))
  air = Air(0.0, humidity: 0.0, wind_speed: 40.0, wind_bearing)
  expected = 331.3 - 40.0 * (wind_bearing - bearing).to_radians().cos()
  expect air.speed_toward(Heading(bearing)).is_near(expected, 1e-12)
}
