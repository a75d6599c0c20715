// The middle of some numbers, found without moving them.

must not panic

// Of an even number of values, this is halfway between the middle two, rounded down.
pub fn median(values: [Int]) -> Int {
  require values.size > 0
  claim is_median(result, values)

  upper = at_rank(values, values.size / 2)
  if values.size % 2 == 1 { return upper }
  halfway(at_rank(values, values.size / 2 - 1), upper)
}

// The value that a sort would put at index `rank`. This halves the range that it could be in, so it
// takes at most 64 passes, and no order of the values is slower than another.
fn at_rank(values: [Int], rank: Size) -> Int {
  require rank < values.size
  claim values.count(value => value < result) <= rank < values.count(value => value <= result)

  var low = values.min() else panic("there's a value")
  var high = values.max() else panic("there's a value")
  while low < high {
    // The value at this rank is still from `low` to `high`.
    invariant values.count(value => value < low) <= rank < values.count(value => value <= high)
    decreases high - low

    guess = halfway(low, high)
    if values.count(value => value <= guess) > rank { high = guess } else { low = guess + 1 }
  }

  low
}

fn halfway(low: Int, high: Int) -> Int { Int((i128(low) + high) >> 1) }

// At most half of the values are below it, and at most half are above. If there's an odd number of
// them, that's true of just one number.
pub spec fn is_median(middle: Int, values: [Int]) -> Bool {
  2 * values.count(value => value < middle) <= values.size
    and 2 * values.count(value => value > middle) <= values.size
}
