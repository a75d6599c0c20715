expect median([7]) == 7
expect median([9, -4, 2]) == 2
expect median([5, 1, 5, 5, 1]) == 5
expect median([10, 1, 4, 100]) == 7
expect median([Int.max_value(), Int.min_value(), Int.max_value()]) == Int.max_value()
expect median([Int.max_value(), Int.min_value()]) == -1

test "the median is the middle of the sorted values" (first: Int, rest: List<Int>) {
  values = [first] + rest
  sorted = values.sorted()
  (lower, upper) = (sorted[(values.size - 1) / 2], sorted[values.size / 2])
  expect 0 <= i128(lower) + upper - 2 * i128(median(values)) <= 1
}
