test "a new ring holds only its filler" { expect Ring(3, 7).recent() == [7, 7, 7] }

test "a block may fill the ring, or cross its end" {
  var ring = Ring(4, 0)
  ring.write([1, 2, 3])
  expect ring.recent() == [0, 1, 2, 3]
  ring.write([4, 5])
  expect ring.recent() == [2, 3, 4, 5]
  ring.write([6, 7, 8, 9])
  expect ring.recent() == [6, 7, 8, 9]
}

type SmallCapacity = Int where 1 <= it <= 9

test "a ring holds the end of all that was written" (capacity: SmallCapacity, values: List<i32>) {
  for block_size in 1..=capacity {
    var ring = Ring(capacity, 0), everything = List.filled(capacity, i32(0))
    for block in values.chunks(block_size) {
      ring.write(block)
      everything.extend(block)
      expect ring.recent() == everything.last_items(capacity)
    }
  }
}
