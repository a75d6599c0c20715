// A ring that keeps the newest values of a stream.

must not panic

pub type Capacity = Int where 1 <= it <= 1 << 30

// Each value is stored twice, a capacity apart. So the whole ring can always be read as one slice,
// and no reader has to think about where it wraps.
pub type Ring { pub readonly capacity: Capacity, slots: List<i32>, oldest: Size }
  where slots.size == 2 * capacity and oldest < capacity
  claim every i in 0..@capacity { @slots[i] == @slots[i + @capacity] }

// The ring starts full, so that there's no unwritten slot to read.
pub fn Ring.new(capacity: Capacity, filler: i32) -> Ring {
  claim result.capacity == capacity
  claim every value in result.recent() { value == filler }

  // This writes every slot. `List.filled` doesn't write zeros, which would leave the system to find
  // the memory during the show. bench/paging.stet checks that.
  Ring { capacity, slots: List.filled_by(2 * capacity, _ => filler), oldest: 0 }
}

// The newest values, oldest first.
pub fn Ring.recent(self) -> [i32] {
  claim result.size == @capacity

  @slots[@oldest..@oldest + @capacity]
}

// Adds a block of values, and forgets as many of the oldest.
pub fn Ring.write(edit self, block: [i32]) {
  require block.size <= @capacity
  claim @capacity == old @capacity
  claim @recent() == (old self).recent()[block.size..] + block

  start = @oldest
  before_wrap = min(block.size, @capacity - start)
  after_wrap = block.size - before_wrap
  @slots[start..start + block.size].copy_from(block)
  @slots[start + @capacity..start + @capacity + before_wrap].copy_from(block[..before_wrap])
  @slots[..after_wrap].copy_from(block[before_wrap..])
  @oldest = if start + block.size < @capacity { start + block.size } else { after_wrap }
}
