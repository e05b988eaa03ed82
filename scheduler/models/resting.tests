// The claims would also hold of a model in which nobody could ever rest.

test "a worker can sleep on an empty deque, until a task is pushed" {
  var model = DequeWatch.new(2), loot = Ring<Int>.new(1)
  model.step(:look, [], edit loot)
  expect model.watch.could_sleep_on()
  for step in [DequeStep.push, :announce] { model.step(step, [1], edit loot) }
  expect model.watch.has_news
}

test "a worker can sleep on an empty backlog, until it's stocked" {
  var model = BacklogWatch.new(2), loot = Ring<Int>.new(1)
  model.step(each(:read, :look), [], edit loot)
  expect model.watch.could_sleep_on()
  for step in [BacklogStep.stock, :raise, :announce] { model.step(step, [1], edit loot) }
  expect model.watch.has_news
}

test "the leader can sleep until its batch finishes" {
  var model = FinishWatch.new()
  for step in [BoardStep.open, :count_news, :join, :look] { model.step(step) }
  expect model.watch.could_sleep_on()
  for step in [BoardStep.leave, :announce] { model.step(step) }
  expect model.watch.has_news
}

test "a helper can sleep until a batch opens or the pool closes" {
  var model = OpeningWatch.new()
  model.step(:look)
  expect model.watch.could_sleep_on()
  model.step(each(:open, :close))
  model.step(:announce)
  expect model.watch.has_news
}
