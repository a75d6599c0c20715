// How fast sound crosses the field.

const zero_celsius_in_kelvin = 273.15
const meters_per_second_at_zero_celsius = 331.3

// The speed of sound in dry, still air, in meters per second.
//
// Returns none for a temperature beyond any that has been recorded outdoors. That comes from a
// broken sensor or one that reads in Fahrenheit, and would put every tower out of time.
pub fn speed_of_sound(celsius: F64) -> F64? {
  claim (result is not none) == (-90.0 <= celsius <= 60.0)

  // The square of the speed follows the absolute temperature.
  claim if result is some(speed) {
    271.0 <= speed <= 366.0
      and (speed * speed * 273.15 - 331.3 * 331.3 * (celsius + 273.15)).abs() <= 1e-6
  }

  if not -90.0 <= celsius <= 60.0 { return none }
  meters_per_second_at_zero_celsius * (1.0 + celsius / zero_celsius_in_kelvin).sqrt()
}
