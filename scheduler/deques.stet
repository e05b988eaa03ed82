// The workers' deques, each behind a lock of its own.
//
// An operation holds one lock, and the compiler doesn't let it take another. A thief therefore
// carries its loot from the victim's deque to its own in a private ring, holding no lock on the
// way. That's why workers that rob each other can't deadlock.

import ./ring { Capacity, Ring }

// `awaited` means that the tasks were stored, and that a thief has found this deque empty since
// tasks were last stored in it. That thief may be resting, so the caller has to wake it.
pub type Stored = quietly | awaited

// A List of LockedDeques provides this, and `owner` picks one of them.
pub port Deques<Task: Plain> {
  size(owner: Int) -> Size

  // Adds a task as the newest, or returns none if the deque is full.
  push(owner: Int, task: Task) -> Stored?

  // Adds as many of a batch's first tasks as fit, and returns how many that was. It forgets any
  // thief's mark, so the caller has to wake everyone.
  deal(owner: Int, tasks: [Task]) -> Size
    claim result <= tasks.size

  // Removes the newest task, whose data is the likeliest to be in its owner's cache.
  pop(owner: Int) -> Task?

  pop_oldest(owner: Int) -> Task?

  // Moves the older half of the tasks, rounded up, into `loot`, which has to have room for them.
  steal_half(owner: Int, edit loot: Ring<Task>)
    claim loot.capacity() == (old loot).capacity()

  // Moves all of `loot` into the deque, which has to have room for it.
  unload(owner: Int, edit loot: Ring<Task>) -> Stored
    claim loot.size == 0 and loot.capacity() == (old loot).capacity()
}

// Keeping `is_awaited` under the deque's own lock lets a push learn that it should wake somebody
// without touching anything that all of the workers share.
pub locked type LockedDeque<Task: Plain> {
  pub readonly tasks: Ring<Task>,
  pub readonly is_awaited: Bool = false,

  // The deques lie side by side in a List. Without this they'd share cache lines, which processors
  // fetch in pairs, and each worker's pushes and pops would slow its neighbors'.
  padding: [u8; 128] = [0; 128],
}
  claim every method { @tasks.capacity() == (old @tasks).capacity() }

pub fn LockedDeque.new(capacity: Capacity) -> LockedDeque<Task> {
  claim result.tasks.size == 0 and result.tasks.capacity() == capacity

  LockedDeque { tasks: Ring<Task>.new(capacity) }
}

pub LockedDeque<Task> is Deques<Task> {
  internal fn size(self, _owner: Int) -> Size {
    claim never allocates
    claim result == @tasks.size

    @tasks.size
  }

  internal fn push(edit self, _owner: Int, task: Task) -> Stored? {
    claim never allocates
    claim (result is none) == (old @tasks.size == @tasks.capacity())
    claim @tasks.size == old @tasks.size + Int(result is not none)
    claim if result is not none { identical(@tasks.item(old @tasks.size), some(task)) }
    claim @tasks.matches(0, old @tasks, 0, old @tasks.size)
    claim if result is none { @is_awaited == old @is_awaited }
    claim if result is some(stored) { (stored is :awaited) == old @is_awaited and not @is_awaited }

    if @tasks.push(task) { @answer_thieves() } else { none }
  }

  internal fn deal(edit self, _owner: Int, tasks: [Task]) -> Size {
    claim never allocates
    claim result == min(tasks.size, @tasks.capacity() - old @tasks.size)
    claim @tasks.size == old @tasks.size + result
    claim @tasks.matches(0, old @tasks, 0, old @tasks.size)
    claim every i in 0..result { identical(@tasks.item(old @tasks.size + i), some(tasks[i])) }
    claim not @is_awaited

    @is_awaited = false
    @tasks.fill_from(tasks)
  }

  internal fn pop(edit self, _owner: Int) -> Task? {
    claim never allocates
    claim (result is none) == (old @tasks.size == 0)
    claim @tasks.size == max(old @tasks.size - 1, 0)
    claim identical(result, (old @tasks).item(@tasks.size))
    claim @tasks.matches(0, old @tasks, 0, @tasks.size)
    claim @is_awaited == old @is_awaited

    @tasks.pop()
  }

  internal fn pop_oldest(edit self, _owner: Int) -> Task? {
    claim never allocates
    claim (result is none) == (old @tasks.size == 0)
    claim @tasks.size == max(old @tasks.size - 1, 0)
    claim identical(result, (old @tasks).item(0))
    claim @tasks.matches(0, old @tasks, 1, @tasks.size)
    claim @is_awaited == old @is_awaited

    @tasks.pop_oldest()
  }

  internal fn steal_half(edit self, _owner: Int, edit loot: Ring<Task>) {
    claim never allocates
    spec taken = old @tasks.size - old @tasks.size / 2
    claim @tasks.size == old @tasks.size - taken and loot.size == old loot.size + taken
    claim loot.matches(0, old loot, 0, old loot.size)
    claim loot.matches(old loot.size, old @tasks, 0, taken)
    claim @tasks.matches(0, old @tasks, taken, @tasks.size)
    claim @is_awaited == (old @is_awaited or old @tasks.size == 0)

    if @tasks.size == 0 { @is_awaited = true }
    @tasks.move_oldest(@tasks.size - @tasks.size / 2, edit loot)
  }

  internal fn unload(edit self, _owner: Int, edit loot: Ring<Task>) -> Stored {
    claim never allocates
    claim loot.size == 0 and @tasks.size == old @tasks.size + old loot.size
    claim @tasks.matches(0, old @tasks, 0, old @tasks.size)
    claim @tasks.matches(old @tasks.size, old loot, 0, old loot.size)
    claim (result is :awaited) == old @is_awaited and not @is_awaited

    loot.move_oldest(loot.size, edit @tasks)
    @answer_thieves()
  }
}

fn LockedDeque.answer_thieves(edit self) -> Stored {
  if replace(edit @is_awaited, false) { :awaited } else { :quietly }
}
