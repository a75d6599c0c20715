// The latest weather readings that a line has accepted.

must not panic

import ./air { Air }
import ./median { median }
import ../rules/readings { is_sudden }

pub const max_readings = 255

// It's odd, so that the median of a full memory comes from one reading.
pub type Capacity = Int where 1 <= it <= max_readings and it % 2 == 1

// A reading that's more degrees than this from the middle of a full memory is a failed sensor's.
const largest_jump = 10.0

// The readings are stored in the record itself, so remembering one doesn't allocate.
pub type Memory { pub readonly capacity: Capacity, slots: [Air; max_readings], count: Size = 0 }
  where count <= capacity

pub fn Memory.new(capacity: Capacity) -> Memory {
  claim result.capacity == capacity and result.recent().size == 0

  Memory { capacity, slots: [Air(0.0, 0.0, 0.0, 0.0); max_readings] }
}

// The readings, oldest first.
pub fn Memory.recent(self) -> [Air] {
  claim result.size <= @capacity

  @slots[..@count]
}

pub fn Memory.is_full(self) -> Bool { @count == @capacity }

// Adds a reading. If the memory is full, it forgets the oldest.
pub fn Memory.remember(edit self, air: Air) {
  claim @capacity == old @capacity
  claim identical(@recent(), ((old self).recent() + [air]).last_items(@capacity))

  if @is_full() { @slots[..].copy_items(from: 1, to: 0, n: @count - 1) } else { @count += 1 }

  @slots[@count - 1] = air
}

pub fn Memory.clear(edit self) {
  claim @capacity == old @capacity and @recent().size == 0

  @count = 0
}

// The median of what the readings give.
pub fn Memory.middle(self, measure: pure fn(Air) -> Int) -> Int {
  require @recent().size > 0
  claim result == median(@recent().map(measure))

  var values = [0; max_readings]
  for index, air in @recent() { values[index] = measure(air) }
  median(values[..@count])
}

// Whether this temperature has to be a failed sensor's.
pub fn Memory.contradicts(self, celsius: F64) -> Bool {
  claim result == (@recent().size == @capacity and is_sudden(celsius, @recent()))

  if not @is_full() { return false }
  middle = @middle(air => billionths(air.celsius))
  (i128(billionths(celsius)) - middle).abs() > billionths(largest_jump)
}

// As floats, 15.1 and 25.1 are a little more than 10 apart.
pub fn billionths(celsius: F64) -> Int {
  claim if -90.0 <= celsius <= 60.0 { (F64(result) - celsius * 1e9).abs() <= 0.501 }

  (celsius * 1e9).round().to_int_clamped()
}
