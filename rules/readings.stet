// What a median is, and when a temperature is too sudden to believe. Only claims use this.
import ../core/air { Air }
import ../core/median { median }
import ../core/memory { billionths }

// At most half of the values are below it, and at most half are above. If there's an odd number of
// them, that's true of just one number.
pub spec fn is_median(middle: Int, values: [Int]) -> Bool {
  2 * values.count(value => value < middle) <= values.size
    and 2 * values.count(value => value > middle) <= values.size
}

pub proof fn median_is_among_most(middle: Int, values: [Int], low: Int, high: Int) {
  require is_median(middle, values)
  claim if 2 * values.count(value => low <= value <= high) > values.size { low <= middle <= high }
}

// This temperature is more than 10 °C from the median of those remembered.
pub spec fn is_sudden(celsius: F64, remembered: [Air]) -> Bool {
  1 <= remembered.size <= 255
    and (billionths(celsius) - median(remembered.map(air => billionths(air.celsius)))).abs()
      > 10_000_000_000
}
