test "the speed of sound matches the published table for dry air" {
  (celsius, published) = each((-10.0, 325.18), (0.0, 331.30), (20.0, 343.21), (35.0, 351.88))
  expect speed_of_sound(celsius) is some(speed) and (speed - published).abs() < 0.01
}

test "the readings of a broken sensor have no speed" {
  expect speed_of_sound(each(85.0, -127.0, -273.15, F64.infinity(), 0.0 / 0.0)) is none
}

test "a reading is believed from -90 to 60 degrees, and no further" {
  expect speed_of_sound(each(-90.0, 60.0)) is not none
  expect speed_of_sound(each(-90.000_001, 60.000_001)) is none
}

test "a warm evening in Fahrenheit isn't believed" {
  expect speed_of_sound(F64(each(61..=110))) is none
}
