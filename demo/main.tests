import stealing { Report }
import system { FakeLog, FakeStdout }
import ./simulation { Energy }

with Console = FakeStdout.new(), Log = FakeLog.new()

fn step_with(measured: Energy?) -> Step {
  Step {
    report: Report {},
    interactions: (0, 0),
    busy: 0s,
    batch_time: 0s,
    total_time: 0s,
    forces: :same,
    energy: measured,
  }
}

test "a difference in either the forces or the energy exits with 1" {
  right = step_with(Energy { kinetic: 1.0, verdict: :same })
  expect report_differences([right, right]) == 0 and report_differences([step_with(none)]) == 0
  expect report_differences([right, step_with(Energy { kinetic: 1.0, verdict: :different })]) == 1
  expect report_differences([right, Step { ..right, forces: :different }]) == 1
}
