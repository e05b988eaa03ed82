// The claims would also hold of a model in which no batch could finish.
test "a batch can finish, with a task that has been everywhere" {
  var pool = Pool.new(2, 2, 1), loot = Ring<Int>.new(1)
  pool.deal(1, [1])
  pool.open()
  pool.steal(leader, 1, edit loot)
  pool.unload(leader, edit loot)
  pool.pop(leader, false)
  pool.spawn(leader)
  pool.stock(leader, [2])
  pool.finish_task(leader)
  expect not pool.join(1)
  pool.draw(1, edit loot)
  _ = loot.pop()

  pool.pop(leader, false)
  pool.draw(leader, edit loot)
  pool.steal(leader, 1, edit loot)
  expect not pool.leave(leader) and pool.unfinished == 1

  pool.push(1, 2)
  pool.pop(1, true)
  pool.finish_task(1)
  pool.pop(1, true)
  expect pool.leave(1) and pool.join(leader)
}

test "a batch can finish, with a root that was stocked before it opened" {
  var pool = Pool.new(2, 2, 1), loot = Ring<Int>.new(1)
  expect pool.stock_roots([1, 2]) == 1
  pool.open()
  pool.draw(leader, edit loot)
  _ = loot.pop()
  pool.finish_task(leader)
  pool.draw(leader, edit loot)
  expect pool.leave(leader)
}
