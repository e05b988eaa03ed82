// A ring buffer that serves as a deque of a fixed capacity, for one thread at a time.

must not panic

pub type Capacity = Size where it >= 1

// The items are the `size` slots that begin at `head` and wrap around, oldest first. A slot is
// optional only so that there's something to fill it with before its first item arrives.
pub type Ring<T: Plain> { slots: List<T?>, head: Size = 0, pub readonly size: Size = 0 }
  where head < slots.size, size <= slots.size
  claim every slot, item in @slots {
    if @head <= slot < @head + @size or slot < @head + @size - @slots.size { item is not none }
  }

pub fn Ring.new(capacity: Capacity) -> Ring<T> {
  claim result.size == 0 and result.capacity() == capacity

  Ring { slots: List<T?>.filled(capacity, none) }
}

pub fn Ring.capacity(self) -> Size { @slots.size }

// Adds an item as the newest. Returns false, and changes nothing, if the deque is full.
pub fn Ring.push(edit self, item: T) -> Bool {
  claim never allocates
  claim result == (old @size < @capacity())
  claim @capacity() == (old self).capacity() and @size == old @size + Int(result)
  claim if result { identical(@item(old @size), some(item)) }
  claim every position in 0..old @size { identical(@item(position), (old self).item(position)) }

  if @size == @slots.size { return false }
  @slots[@slot_of(@size)] = item
  @size += 1
  true
}

// Adds as many of the items as fit, in order, and returns how many that was.
pub fn Ring.fill_from(edit self, items: [T]) -> Size {
  claim never allocates
  claim result == min(items.size, @capacity() - old @size)
  claim @capacity() == (old self).capacity() and @size == old @size + result
  claim every i in 0..old @size { identical(@item(i), (old self).item(i)) }
  claim every i in 0..result { identical(@item(old @size + i), some(items[i])) }

  count = min(items.size, @slots.size - @size)
  for item in items[..count] {
    @slots[@slot_of(@size)] = item
    @size += 1
  }

  count
}

// Removes the newest item and returns it.
pub fn Ring.pop(edit self) -> T? {
  claim never allocates
  claim (result is none) == (old @size == 0)
  claim @capacity() == (old self).capacity() and @size == max(old @size - 1, 0)
  claim if result is not none { identical(result, (old self).item(@size)) }
  claim every position in 0..@size { identical(@item(position), (old self).item(position)) }

  if @size == 0 { return none }
  @size -= 1
  @slots[@slot_of(@size)]
}

// Removes the oldest item and returns it.
pub fn Ring.pop_oldest(edit self) -> T? {
  claim never allocates
  claim (result is none) == (old @size == 0)
  claim @capacity() == (old self).capacity() and @size == max(old @size - 1, 0)
  claim identical(result, (old self).item(0))
  claim every i in 0..@size { identical(@item(i), (old self).item(1 + i)) }

  if @size == 0 { return none }
  item = @slots[@head]
  @head = @slot_of(1)
  @size -= 1
  item
}

// Moves the `count` oldest items to the new end of `to`, in the same order.
pub fn Ring.move_oldest(edit self, count: Size, edit to: Ring<T>) {
  require count <= @size, to.size + count <= to.capacity()
  claim never allocates
  claim @size == old @size - count and to.size == old to.size + count
  claim @capacity() == (old self).capacity() and to.capacity() == (old to).capacity()
  claim every i in 0..@size { identical(@item(i), (old self).item(count + i)) }
  claim every i in 0..old to.size { identical(to.item(i), (old to).item(i)) }
  claim every i in 0..count { identical(to.item(old to.size + i), (old self).item(i)) }

  for moved in 0..count {
    to.slots[to.slot_of(to.size)] = @slots[@slot_of(moved)]
    to.size += 1
  }

  @head = @slot_of(count)
  @size -= count
}

// Returns the slot of the item that has `position` older ones before it.
fn Ring.slot_of(self, position: Size) -> Size {
  require position <= @slots.size

  unwrapped = @head + position
  if unwrapped < @slots.size { unwrapped } else { unwrapped - @slots.size }
}

// The item that has `position` older ones before it.
pub spec fn Ring.item(self, position: Int) -> T? {
  if not (0 <= position < @size) { return none }
  @slots[
    if @head + position < @slots.size { @head + position } else { @head + position - @slots.size }
  ]
}

// Whether the `count` items from `start` on are the same as those of `other` from `other_start` on.
pub spec fn Ring.matches(self, start: Int, other: Ring<T>, other_start: Int, count: Int) -> Bool {
  every i in 0..count { identical(@item(start + i), other.item(other_start + i)) }
}
