// These cover all of the parts in worker/. They play the two workers of a pool by hand, a step at a
// time.

import cores
import ./backlog { LockedBacklog }
import ./deques { LockedDeque }

with Deques = List.filled_by(2, _ => LockedDeque<Int>.new(4)), Backlog = LockedBacklog<Int>.new(5)

// A task is a number of generations, each of which has one child.
type Chain {}

Chain is Job {
  Task = Int

  fn run(self, _worker: Int, task: Int, spawn: fn(Int)) {
    if task > 1 { spawn(task - 1) }
  }
}

// The same with two children.
type Fork {}

Fork is Job {
  Task = Int

  fn run(self, _worker: Int, task: Int, spawn: fn(Int)) {
    if task > 1 {
      for _ in 0..2 { spawn(task - 1) }
    }
  }
}

fn new_worker(index: Int, tuning: Tuning = Tuning {}) -> Worker<Chain> {
  Worker<Chain>.new(index, 2, 4, tuning, Bell.new())
}

fn release(take held: Held<Int>) -> Int {
  Held { task } = take held
  task
}

fn pop_task(edit worker: Worker<Chain>) -> Int? { release(try worker.pop()) }
fn steal_task(edit worker: Worker<Chain>) -> Int? { release(try worker.steal()) }

fn spawn_all(edit worker: Worker<Chain>, chains: [Int]) {
  for chain in chains { worker.spawn_root(Chain {}, chain) }
}

test "a task runs on the spot only until a theft or a pop has made room" {
  var owner = new_worker(0), thief = new_worker(1)
  spawn_all(edit owner, [1; 6])
  expect owner.report.run_inline == 2
  expect steal_task(edit thief) is not none
  spawn_all(edit owner, [1; 2])
  expect owner.report.run_inline == 2
  spawn_all(edit owner, [1; 2])
  expect owner.report.run_inline == 4
  expect pop_task(edit owner) is not none
  spawn_all(edit owner, [1; 2])
  expect owner.report.run_inline == 5
}

test "a worker with a full deque hears of a theft, whatever the capacity" {
  capacity = each(1..=7)
  bell = Bell.new()
  var owner = Worker<Chain>.new(0, 2, capacity, Tuning {}, bell)
  var thief = Worker<Chain>.new(1, 2, capacity, Tuning {}, bell)
  with Deques = List.filled_by(2, _ => LockedDeque<Int>.new(capacity)) {
    spawn_all(edit owner, List.filled(capacity + 2, 1))
    expect owner.is_still_full()
    expect steal_task(edit thief) is not none
    expect not owner.is_still_full()
  }
}

test "a batch's first tasks are dealt evenly, as far as they fit" {
  (count, sizes) = each((0, [0, 0]), (1, [1, 0]), (4, [2, 2]), (5, [3, 2]), (20, [4, 4]))
  expect new_worker(0).deal(List.filled(count, 1)) == sizes[0] + sizes[1]
  for owner, size in sizes { expect Deques<Int>.size(owner) == size }
}

test "a thief runs one task of its loot, and counts the rest as moved" {
  var owner = new_worker(0), thief = new_worker(1)
  spawn_all(edit owner, [1; 4])
  thief.run_all_in_reach(Chain {})

  // It takes two of the four, and then one at a time.
  expect thief.report == Report { popped: 1, stolen: 3, moved: 1 }
}

test "a worker that has popped many tasks takes its oldest, unless there's a backlog" {
  var worker = new_worker(0, Tuning { pops_before_filling: 3 })
  spawn_all(edit worker, [1, 2, 3, 4])
  expect pop_task(edit worker) == 4
  worker.report.popped = 3
  expect pop_task(edit worker) == 1
  _ = worker.stock([9])
  expect pop_task(edit worker) == 3
}

test "a chain stops nesting once its next link is in the backlog" {
  var worker = new_worker(0, Tuning { nesting: 10, turns: 11 })
  spawn_all(edit worker, [1, 1, 1, 1, 100])
  expect worker.report.run_inline == 10 and Deques<Int>.size(0) == 4
  worker.run_all_in_reach(Chain {})
  expect worker.report == Report { popped: 94, run_inline: 10 }
}

test "a task of any depth goes to the backlog as soon as that has room again" {
  var worker = new_worker(0, Tuning { nesting: 10, turns: 11 }), loot = Ring<Int>.new(1)
  parent_depth = each(10..200)
  expect worker.stock([1; 5]) == 5
  spawn_all(edit worker, [1; 4])
  worker.spawn(Chain {}, Held { task: 1 }, parent_depth)
  expect worker.report == Report { run_inline: 1 }
  Backlog<Int>.draw(edit loot)
  worker.spawn(Chain {}, Held { task: 1 }, parent_depth)
  expect worker.report == Report { run_inline: 1 } and worker.stock([1]) == 0
}

test "an older task that the backlog has no room for stays in its deque" {
  var worker = new_worker(0)
  expect worker.stock([1, 1]) == 2
  spawn_all(edit worker, [1, 2, 3, 4])
  worker.make_room(Chain {})
  expect [pop_task(edit worker), pop_task(edit worker)] == [some(1), none]
  expect worker.report == Report {}
}

test "if the backlog is full, a chain stops nesting once the newest waiting tasks have run" {
  var worker = new_worker(0, Tuning { nesting: 10, turns: 11 })
  expect worker.stock([1; 5]) == 5
  spawn_all(edit worker, [7, 1, 1, 1, 100])
  expect worker.report == Report { popped: 3, run_inline: 11 }
  expect [pop_task(edit worker), pop_task(edit worker), pop_task(edit worker)]
    == [some(89), some(7), none]
}

test "a task that's run to make room doesn't run the older half for the same reason" {
  // The first that's run overflows the deque again, and so does its second child.
  var worker = Worker<Fork>.new(0, 2, 4, Tuning { nesting: 0, turns: 1 }, Bell.new())
  expect worker.stock([1; 5]) == 5
  for task in [9, 1, 1, 3] { worker.spawn_root(Fork {}, task) }
  worker.make_room(Fork {})
  expect worker.report.tasks_run() == 1 + 1 + 7
  expect [Deques<Int>.pop(0), Deques<Int>.pop(0)] == [some(9), none]
}

test "a waiting chain is run to its end, if that's what it takes to make room" {
  var worker = new_worker(0)
  expect worker.stock([1; 5]) == 5
  spawn_all(edit worker, [7, 1, 1, 100])
  worker.make_room(Chain {})
  expect worker.report == Report { popped: 102 }
  expect [pop_task(edit worker), pop_task(edit worker)] == [some(7), none]
}

test "a worker runs nothing for room if its deque has some, or too many such tasks are running" {
  (waiting, running) = each((3, 0), (4, most_runs_for_room))
  var worker = new_worker(0)
  expect worker.stock([1; 5]) == 5
  spawn_all(edit worker, List.filled(waiting, 1))
  worker.rooms_being_made = running
  worker.make_room(Chain {})
  expect worker.report == Report {} and Deques<Int>.size(0) == waiting
  expect worker.rooms_being_made == running
}

test "a link gets the room that a thief has made, even before the thief has signaled" {
  var worker = new_worker(0), loot = Ring<Int>.new(2)
  spawn_all(edit worker, [1; 6])
  Deques<Int>.steal_half(0, edit loot)
  worker.make_room(Chain {})
  spawn_all(edit worker, [100])
  expect pop_task(edit worker) == 100
}

test "a worker that draws on the backlog wakes a thief that had found its deque empty" {
  var owner = new_worker(0), thief = new_worker(1)
  expect steal_task(edit thief) is none
  _ = owner.stock([1, 1])
  before = Signal.news.count()
  expect owner.draw() and Signal.news.count() != before
}

test "a worker never overlooks a task that's stocked just as it finds the backlog empty" {
  Signal.stock.raise()
  bell = Bell.new()
  before = new_worker(0).count_news()
  simulate(only: [], () => cores.each(2, index => {
    var worker = Worker<Chain>.new(index, 2, 4, Tuning {}, bell)
    if index == 1 {
      _ = worker.stock([1])
    } else if not worker.draw() {
      expect worker.rest(before)
      expect worker.draw()
    }
  }))
}
