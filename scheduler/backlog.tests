import sim

with Backlog = LockedBacklog<Int>.new(5)

// Draws up to `room` tasks, in the order that a worker would run them.
fn draw(room: Int) -> List<Int> {
  var loot = Ring<Int>.new(room), tasks = List<Int>()
  Backlog<Int>.draw(edit loot)
  while loot.pop() is some(task) { tasks.push(task) }
  tasks
}

test "it takes the tasks that fit, and hands them out in the order of their list" {
  expect Backlog<Int>.stock([1, 2, 3, 4, 5, 6, 7]) == 5
  expect draw(2) == [1, 2]
  expect Backlog<Int>.stock([6, 7, 8]) == 2
  expect draw(9) == [6, 7, 3, 4, 5]
  expect draw(9) == []
}

test "stocking it doesn't allocate" {
  var backlog = LockedBacklog<Int>.new(1000)
  tasks = List.filled(2000, 7)
  expect sim.bytes_allocated(() => { _ = backlog.stock(tasks) }) == 0
}
