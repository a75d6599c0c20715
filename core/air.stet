// How fast sound crosses the field.

const zero_celsius_in_kelvin = 273.15
const meters_per_second_at_zero_celsius = 331.3

// A temperature beyond any that has been recorded outdoors comes from a broken sensor, or one that
// reads in Fahrenheit, and would put every tower out of time.
pub type Celsius = F64 where -90.0 <= it <= 60.0

// The speed of sound in dry, still air, in meters per second.
pub fn speed_of_sound(celsius: Celsius) -> F64 {
  // The square of the speed follows the absolute temperature.
  claim 271.0 <= result <= 366.0
    and (result * result * 273.15 - 331.3 * 331.3 * (celsius + 273.15)).abs() <= 1e-6

  meters_per_second_at_zero_celsius * (1.0 + celsius / zero_celsius_in_kelvin).sqrt()
}

// A direction on the field, as a vector of length 1. With these, the wind's effect on each of many
// towers takes no trigonometry.
pub data Heading { north: F64, east: F64 }

// The bearing is in degrees.
pub fn Heading.new(bearing: F64) -> Heading {
  Heading { north: bearing.to_radians().cos(), east: bearing.to_radians().sin() }
}

// The air of one weather reading. Speeds are in meters per second.
pub data Air { celsius: F64, still_speed: F64, wind_speed: F64, wind_from: Heading }

// `humidity` is relative, in percent, and `wind_bearing` is where the wind blows from.
pub fn Air.new(celsius: Celsius, humidity: F64, wind_speed: F64, wind_bearing: F64) -> Air {
  claim result.celsius == celsius

  // The share of the air that's water vapor, by the Magnus formula.
  vapor = humidity / 100.0 * 0.00603 * (17.62 * celsius / (243.12 + celsius)).exp()
  Air {
    celsius,
    still_speed: speed_of_sound(celsius) * (1.0 + 0.16 * vapor),
    wind_speed,
    wind_from: Heading(wind_bearing),
  }
}

// A wind that blows from the tower's direction holds the sound back.
pub fn Air.speed_toward(self, tower: Heading) -> F64 {
  cosine = @wind_from.north * tower.north + @wind_from.east * tower.east
  @still_speed - @wind_speed * cosine
}
