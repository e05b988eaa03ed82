import cores
import ./ring { Ring }

with Deques = List.filled_by(2, _ => LockedDeque<Int>.new(8))

// Empties a deque, and returns its tasks, oldest first.
fn drain(owner: Int) -> List<Int> {
  var tasks = List<Int>()
  while Deques<Int>.pop(owner) is some(task) { tasks.insert(0, task) }
  tasks
}

fn rob(victim: Int, thief: Int) {
  var loot = Ring<Int>.new(8)
  Deques<Int>.steal_half(victim, edit loot)
  _ = Deques<Int>.unload(thief, edit loot)
}

test "a thief takes the older half, rounded up" {
  (waiting, taken) = each((0, 0), (1, 1), (2, 1), (5, 3), (8, 4))
  for task in 0..waiting { expect Deques<Int>.push(0, task) == :quietly }
  rob(0, 1)
  expect drain(1) == List.filled_by(taken, i => i)
  expect drain(0) == List.filled_by(waiting - taken, i => taken + i)
}

test "a full deque refuses a task" {
  for task in 0..8 { expect Deques<Int>.push(0, task) is not none }
  expect Deques<Int>.push(0, 8) is none
  expect Deques<Int>.push(1, 8) is not none
}

test "the first push after a fruitless theft is told to wake the thief" {
  rob(0, 1)
  expect Deques<Int>.push(0, 1) == :awaited
  expect Deques<Int>.push(0, 2) == :quietly
}

test "two workers that rob each other at once neither deadlock nor lose a task" {
  for task in 0..8 { _ = Deques<Int>.push(task % 2, task) }
  simulate(only: [], () => cores.each(2, thief => for _ in 0..3 { rob(1 - thief, thief) }))
  expect (drain(0) + drain(1)).sorted() == [0, 1, 2, 3, 4, 5, 6, 7]
}

test "a deal stores as many tasks as fit, in order, and forgets the thieves' mark" {
  rob(0, 1)
  expect Deques<Int>.deal(0, [1, 2, 3]) == 3
  expect Deques<Int>.push(0, 4) == :quietly
  expect Deques<Int>.deal(0, [5, 6, 7, 8, 9, 10]) == 4
  expect drain(0) == [1, 2, 3, 4, 5, 6, 7, 8]
}
