with Board = LockedBoard<Text>.new()

test "a batch finishes when the last worker leaves it, and can't be joined afterward" {
  expect Board<Text>.join() is none
  Board<Text>.open(Frozen.of("forces"))
  expect Board<Text>.join()?.value == "forces"
  expect not Board<Text>.leave(Report {})
  expect Board<Text>.join() is not none
  expect not Board<Text>.leave(Report {})
  expect Board<Text>.leave(Report {})
  expect Board<Text>.join() is none
}

test "a batch's report adds up its own workers' and no earlier ones" {
  for _ in 0..2 {
    Board<Text>.open(Frozen.of("forces"))
    _ = Board<Text>.join()
    _ = Board<Text>.leave(Report { popped: 1, stolen: 2, run_inline: 3, moved: 4 })
    _ = Board<Text>.leave(Report { popped: 10, stolen: 20, run_inline: 30, moved: 40 })
    expect Board<Text>.report() == Report { popped: 11, stolen: 22, run_inline: 33, moved: 44 }
    expect Board<Text>.report().tasks_run() == 66
  }
}

fn makes_news(event: fn()) -> Bool {
  seen = Board<Text>.news()
  event()
  Board<Text>.news() != seen
}

test "workers that only come and go don't wake each other" {
  expect makes_news(() => Board<Text>.open(Frozen.of("forces")))
  expect not makes_news(() => { _ = Board<Text>.join() })
  expect not makes_news(() => { _ = Board<Text>.leave(Report {}) })
  expect makes_news(() => Board<Text>.announce_tasks())
  expect makes_news(() => { _ = Board<Text>.leave(Report {}) })
  Board<Text>.close()
  expect Board<Text>.news() is none
}
