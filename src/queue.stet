// The readings that await their results, oldest first, in a ring that never grows.

import ./reading { Reading }

pub type Queue {
  slots: List<Reading>,
  oldest: Size,
  pub readonly size: Size,
  pub readonly last_popped: Reading? = none,
}
  claim @oldest < @slots.size and @size <= @slots.size

pub spec fn Queue.capacity(self) -> Int { @slots.size }

pub spec fn Queue.items(self) -> [Reading] {
  claim result.size == @size

  (@slots + @slots)[@oldest..@oldest + @size]
}

pub fn Queue.new(capacity: Size) -> Queue {
  require capacity > 0
  claim result.size == 0 and result.capacity() == capacity and result.last_popped is none

  Queue { slots: List.filled(capacity, Reading.lost(1)), oldest: 0, size: 0 }
}

pub fn Queue.push(edit self, reading: Reading) {
  proved require @size < @capacity()
  claim @items() == (old self).items() + [reading]
  claim @capacity() == (old self).capacity() and @last_popped == old @last_popped

  @slots[@position(@size)] = reading
  @size += 1
}

pub fn Queue.pop(edit self) -> Reading? {
  claim (old self).items() == if result is some(reading) { [reading] + @items() } else { [] }
  claim @size == max(old @size - 1, 0) and @capacity() == (old self).capacity()
  claim @last_popped == (result else old @last_popped)

  if @size == 0 { return none }
  reading = @slots[@oldest]
  @oldest = @position(1)
  @size -= 1
  @last_popped = reading
  reading
}

pub fn Queue.first(self) -> Reading? {
  claim result == @items().first()

  if @size == 0 { none } else { @slots[@oldest] }
}

fn Queue.position(self, index: Size) -> Size {
  if @oldest + index < @slots.size { @oldest + index } else { @oldest + index - @slots.size }
}
