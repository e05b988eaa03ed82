// The claim would also hold of a model in which the worker never believed anything.
test "a refused worker takes its deque to be full until a thief signals" {
  var model = Belief.new(1), loot = Ring<Int>.new(1)
  for step in [Step.push, :push, :steal] { model.step(step, [1], edit loot) }
  expect model.is_still_full()
  model.step(:signal, [], edit loot)
  expect not model.is_still_full()
}
