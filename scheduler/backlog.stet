// Tasks that wait outside the deques, which any worker may draw on when its own is empty.
//
// Other threads can't read the list that a driver passes. If the leader kept the rest of a long
// list to itself, everyone else would run dry whenever it met a long task. It also takes the
// tasks that would otherwise nest too deep on a worker's stack.

import ./ring { Ring }

pub port Backlog<Task: Plain> {
  // Adds as many of the tasks as fit, and returns how many that was. The first is the next to go.
  stock(tasks: [Task]) -> Size
    claim result <= tasks.size

  // Moves as many tasks into `loot` as it has room for, or else all that there are.
  draw(edit loot: Ring<Task>)
    claim loot.capacity() == (old loot).capacity()
}

// The list's room is only reserved, so it takes no memory until tasks are put there.
pub locked type LockedBacklog<Task: Plain> {
  pub readonly tasks: List<Task>,
  pub readonly capacity: Size,
} where tasks.size <= capacity
  claim every method { @capacity == old @capacity }

pub fn LockedBacklog.new(capacity: Size) -> LockedBacklog<Task> {
  claim result.tasks.is_empty() and result.capacity == capacity

  var tasks = List<Task>()
  tasks.reserve(capacity)
  LockedBacklog { tasks, capacity }
}

pub LockedBacklog<Task> is Backlog<Task> {
  internal fn stock(edit self, tasks: [Task]) -> Size {
    claim result == min(tasks.size, @capacity - old @tasks.size)
    claim @tasks.size == old @tasks.size + result
    claim every i in 0..old @tasks.size { identical(@tasks[i], (old @tasks)[i]) }
    claim every i in 0..result { identical(@tasks[@tasks.size - 1 - i], tasks[i]) }

    count = min(tasks.size, @capacity - @tasks.size)
    for task in reverse tasks[..count] { @tasks.push(task) }
    count
  }

  internal fn draw(edit self, edit loot: Ring<Task>) {
    claim never allocates
    spec drawn = min(old @tasks.size, old loot.capacity() - old loot.size)
    claim @tasks.size == old @tasks.size - drawn and loot.size == old loot.size + drawn
    claim every i in 0..@tasks.size { identical(@tasks[i], (old @tasks)[i]) }
    claim loot.matches(0, old loot, 0, old loot.size)
    claim every i in 0..drawn {
      identical(loot.item(old loot.size + i), some((old @tasks)[@tasks.size + i]))
    }

    kept = max(@tasks.size - (loot.capacity() - loot.size), 0)
    _ = loot.fill_from(@tasks[kept..])
    @tasks.truncate(kept)
  }
}
