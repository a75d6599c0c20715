// The middle of some numbers, found without moving them.

must not panic

import ../rules/readings { is_median }

// Of an even number of values, this is halfway between the middle two, rounded down.
pub fn median(values: [Int]) -> Int {
  require values.size > 0
  claim is_median(result, values)

  upper = at_rank(values, values.size / 2)
  if values.size % 2 == 1 { return upper }
  halfway(at_rank(values, values.size / 2 - 1), upper)
}

// The value that a sort would put at index `rank`. This halves the range that it could be in, so it
// takes at most 64 passes, and no order of the values is slower than another.
fn at_rank(values: [Int], rank: Size) -> Int {
  require rank < values.size
  claim values.count(value => value < result) <= rank < values.count(value => value <= result)

  var low = values.min() else panic("there's a value")
  var high = values.max() else panic("there's a value")
  while low < high {
    // The value at this rank is still from `low` to `high`.
    invariant values.count(value => value < low) <= rank < values.count(value => value <= high)
    decreases high - low

    guess = halfway(low, high)
    if values.count(value => value <= guess) > rank { high = guess } else { low = guess + 1 }
  }

  low
}

fn halfway(low: Int, high: Int) -> Int { Int((i128(low) + high) >> 1) }
