with Board = LockedBoard<Text>.new()

fn join_for_job() -> Text? {
  :joined(job) = Board<Text>.join() else return none
  job.value
}

test "a batch finishes when the last worker leaves it, and can't be joined afterward" {
  expect join_for_job() is none
  Board<Text>.open(Frozen.of("forces"))
  expect join_for_job() == "forces"
  expect Board<Text>.leave(Report {}) is none
  expect join_for_job() is not none
  expect Board<Text>.leave(Report {}) is none
  expect Board<Text>.leave(Report {}) is not none
  expect join_for_job() is none
}

test "a batch's report adds up its own workers' and no earlier ones" {
  total = Report { popped: 11, stolen: 22, run_inline: 33, moved: 44 }
  expect total.tasks_run() == 66
  for _ in 0..2 {
    Board<Text>.open(Frozen.of("forces"))
    _ = Board<Text>.join()
    _ = Board<Text>.leave(Report { popped: 1, stolen: 2, run_inline: 3, moved: 4 })
    expect Board<Text>.leave(Report { popped: 10, stolen: 20, run_inline: 30, moved: 40 }) == total
    expect Board<Text>.join() is :finished(report) and report == total
  }
}

test "a worker that comes after the pool has closed is told so" {
  expect Board<Text>.join() is :finished(_)
  Board<Text>.close()
  expect Board<Text>.join() is :closed
}
