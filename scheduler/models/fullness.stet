// Shows that a worker is right when it takes its deque to be full without the lock, unless a thief
// has only just made room and is about to say so.
//
// The deque is a real one, and the steps are its owner's and any number of thieves', in any order.
// `Worker.offer`, `push`, `pop` and `steal` claim that they take those steps, and `make_room`
// forgets.

import ../deques { LockedDeque }
import ../ring { Capacity, Ring }

pub type Belief {
  deque: LockedDeque<Int>,
  was_full: Bool = false,
  seen_room: Size = 0,
  room: Size = 0,        // the count of `Signal.room`
  unsignaled: Size = 0,  // thefts that haven't raised it yet
}
  claim if @is_still_full() and @unsignaled == 0 { @deque.tasks.size == @deque.tasks.capacity() }
  claim @seen_room <= @room

pub type Step =
  | read_room
  | forget
  | push
  | pop
  | pop_oldest
  | deal
  | unload
  | steal
  | signal
  | other_signal

pub fn Belief.new(capacity: Capacity) -> Belief { Belief { deque: LockedDeque<Int>.new(capacity) } }

pub fn Belief.is_still_full(self) -> Bool { @was_full and @room == @seen_room }

pub fn Belief.step(edit self, step: Step, tasks: [Int], edit loot: Ring<Int>) {
  capacity = @deque.tasks.capacity()
  match step {
    // The worker always pushes next, and doesn't go by its old belief in between.
    :read_room => (@seen_room, @was_full) = (@room, false)
    :forget => @was_full = false
    :push => @was_full = @deque.push(0, tasks[0]) is none
    :pop | :pop_oldest => {
      @was_full = false
      _ = if step is :pop { @deque.pop(0) } else { @deque.pop_oldest(0) }
    }
    :deal => _ = @deque.deal(0, tasks)
    :unload => _ = @deque.unload(0, edit loot)
    :steal => {
      @deque.steal_half(0, edit loot)
      if loot.size >= capacity - capacity / 2 { @unsignaled += 1 }
    }
    :signal => (@unsignaled, @room) = (@unsignaled - 1, @room + 1)
    :other_signal => @room += 1
  }
}
