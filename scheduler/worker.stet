// One thread's part in a pool. This file has its state, and each part has one of its duties.

part worker/batches, worker/resting, worker/finding, worker/running, worker/deep_chains

import random
import ./backlog { Backlog }
import ./bell { Bell, has_announced_news }
import ./board { Board, Report }
import ./deques { Deques }
import ./job { Job }
import ./ring { Capacity, Ring }
import ./signals { Signal }

// Users get the defaults. Tests make these small, to reach the same code with a few tasks.
pub data Tuning {
  // A task that goes through a deque takes its lock twice, which can cost more than the task does.
  // So a worker that has popped this many turns to its oldest. That unfolds a tree across its
  // breadth until the deque is full, and from then on nearly all of the tasks run on the spot.
  pops_before_filling: Size = 1024,

  // The most generations that run on the spot while the backlog has room. That leaves each of them
  // 430 KB of a 64 MiB stack, for the job's locals and a few copies of its task. README.md's limits
  // on those depend on this. worker/deep_chains.stet explains both it and `turns`.
  //
  // Careful: how soon a flood fills the backlog swings widely with this. See test/flood.stet.
  nesting: Size = 150,

  // The number of generations in a round, and so of children that get a turn of their own. More
  // would suit wider links, but a chain could then nest deeper before its link's turn came. This is
  // enough for a link and 1,024 siblings. It was `nesting + 1` when that was 1,024, and was kept
  // when `nesting` shrank, so that chains of such wide links would still leave the stack.
  turns: Turns = 1025,
}

pub type Turns = Size where it >= 1

// A task that's in a worker's hands. The compiler doesn't let one be copied or dropped, so it has
// to end up in `offer` or `shelve`, or be run, just once.
internal unique type Held<Task: Plain> { pub readonly task: Task } must finish

pub type Worker<J: Job> {
  pub readonly index: Int,
  pool_size: Int,
  capacity: Capacity,
  pub readonly tuning: Tuning,
  loot: Ring<J.Task>,
  victims: random.Rng,
  bell: Bell,
  report: Report = Report {},

  // Whether the deque has refused a task since the worker's last pop, and the count of
  // `Signal.room` at some moment before that.
  was_full: Bool = false,
  seen_room: Int = 0,

  // The count of `Signal.stock` just before the worker last found the backlog empty.
  drained_stock: Int = 0,

  rooms_being_made: Size = 0,  // the calls of `make_room` that are on the stack
} where 0 <= index < pool_size
  // No task is ever left among the loot, which has room for just half of a full deque.
  claim @loot.size == 0 and @loot.capacity() == @capacity - @capacity / 2

pub fn Worker.new(
  index: Int,
  pool_size: Int,
  capacity: Capacity,
  tuning: Tuning,
  bell: Bell,
) -> Worker<J> {
  // It begins as the models' workers do.
  claim not result.was_full and result.drained_stock == 0
  claim result.index == index and result.pool_size == pool_size and result.capacity == capacity

  loot = Ring<J.Task>.new(capacity.ceil_div(2))
  Worker { index, pool_size, capacity, tuning, loot, victims: random.new(index), bell }
}

spec fn holds<Task: Plain>(held: Held<Task>?, task: Task?) -> Bool {
  if held is some(it) { identical(task, some(it.task)) } else { task is none }
}
