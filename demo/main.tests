import stealing { Report }
import system { FakeLog, FakeStdout }
import ./simulation { Energy }

with Console = FakeStdout.new(), Log = FakeLog.new()

fn step_with(measured: Energy?) -> Step {
  Step {
    report: Report {},
    interactions: (0, 0),
    busy: 0s,
    batch_time: 0s,
    total_time: 0s,
    is_verified: true,
    energy: measured,
  }
}

test "a difference in either the forces or the energy exits with 1" {
  right = step_with(Energy { kinetic: 1.0, is_verified: true })
  expect report_differences([right, right]) == 0 and report_differences([step_with(none)]) == 0
  expect report_differences([right, step_with(Energy { kinetic: 1.0, is_verified: false })]) == 1
  expect report_differences([right, Step { ..right, is_verified: false }]) == 1
}
