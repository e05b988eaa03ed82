fn ring_of(capacity: Capacity, items: [Int]) -> Ring<Int> {
  var ring = Ring<Int>.new(capacity)
  for item in items { expect ring.push(item) }
  ring
}

// Empties the ring, and returns its items, oldest first.
fn Ring.drain(edit self) -> List<T> {
  var items = List<T>()
  while @pop() is some(item) { items.insert(0, item) }
  items
}

test "a full ring refuses an item and keeps the ones it has" {
  var ring = ring_of(2, [1, 2])
  expect not ring.push(3)
  expect ring.drain() == [1, 2]
}

test "the slots that a move frees are used again" {
  var ring = ring_of(3, [1, 2, 3]), other = ring_of(3, [9])
  ring.move_oldest(2, edit other)
  expect ring.push(4) and ring.push(5)
  expect ring.drain() == [3, 4, 5] and other.drain() == [9, 1, 2]
}

type Side = left | right
type Step = push(Side) | fill(Side, u8) | pop(Side) | pop_oldest(Side) | move_from(Side, u8)
type SmallCapacity = Int where 1 <= it <= 5

test "two rings agree with two plain lists" (capacity: SmallCapacity, steps: List<Step>) {
  var rings = List.filled_by(2, _ => Ring<Int>.new(capacity))
  var lists = List.filled_by(2, _ => List<Int>())
  for item, step in steps {
    match step {
      :push(side) => {
        has_room = lists[Int(side)].size < capacity
        expect rings[Int(side)].push(item) == has_room
        if has_room { lists[Int(side)].push(item) }
      }
      :fill(side, count) => {
        items = List.filled_by(count % 8, i => 8 * item + i)
        fitting = items.first_items(capacity - lists[Int(side)].size)
        expect rings[Int(side)].fill_from(items) == fitting.size
        lists[Int(side)].extend(fitting)
      }
      :pop(side) => expect rings[Int(side)].pop() == lists[Int(side)].pop()
      :pop_oldest(side) => {
        edit list = lists[Int(side)]
        expect rings[Int(side)].pop_oldest() == list.first()
        if not list.is_empty() { _ = list.remove(0) }
      }
      :move_from(side, wanted) => {
        (from, to) = (Int(side), 1 - Int(side))
        count = min(Int(wanted), min(lists[from].size, capacity - lists[to].size))
        rings.edit_two(from, to, (source, target) => source.move_oldest(count, edit target))
        for _ in 0..count { lists[to].push(lists[from].remove(0)) }
      }
    }
  }

  for side in 0..2 { expect rings[side].drain() == lists[side] }
}
