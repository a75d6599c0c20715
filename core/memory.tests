fn memory_of(capacity: Capacity, temperatures: [F64]) -> Memory {
  var memory = Memory(capacity)
  for celsius in temperatures { memory.remember(Air(celsius, 0.0, 0.0, 0.0)) }
  memory
}

test "a memory keeps the latest readings, oldest first" {
  (capacity, count) = (each(1, 3, 255), each(0, 1, 2, 3, 4, 254, 255, 256, 600))
  temperatures = List.filled_by(count, index => F64(index) / 10.0)
  memory = memory_of(capacity, temperatures)
  expect memory.recent().map(air => air.celsius) == temperatures.last_items(capacity)
  expect memory.is_full() == (count >= capacity)
}

test "only a full memory contradicts a reading" {
  var memory = memory_of(3, [30.0, 30.0])
  expect not memory.contradicts(0.0)
  memory.remember(Air(30.0, 0.0, 0.0, 0.0))
  expect memory.contradicts(0.0)
  memory.clear()
  expect not memory.contradicts(0.0)
}

test "a reading is judged by the median, and not by the mean or the latest" {
  memory = memory_of(5, [-90.0, 31.0, 30.0, 29.0, 60.0])
  expect not memory.contradicts(each(20.0, 40.0))
  expect memory.contradicts(each(19.999_999, 40.000_001))
}

test "a jump of just 10 degrees is believed, from any tenth of a degree" {
  for tenths in -800..=500 {
    memory = memory_of(1, [F64(tenths) / 10.0])
    for jump in [-100, 100] { expect not memory.contradicts(F64(tenths + jump) / 10.0) }
    for jump in [-101, 101] { expect memory.contradicts(F64(tenths + jump) / 10.0) }
  }
}
