// A sweep needs no zero to start from, and doesn't mistake any share for a missing one.

import stealing { Job, Options, SweepJob }
import ../fixtures/drivers { run_one_sweep }

// Finds the first item that leaves this remainder of 1,000.
type Search { remainder: Int? }

Search is Job {
  Task = ()

  fn run(self, _worker: Int, _task: (), _spawn: fn(())) {}
}

Search is SweepJob {
  Result = ()
  Share = Int?

  fn work_out(self, _worker: Int, item: Int) -> ((), Int?) {
    ((), if @remainder == item % 1000 { item } else { none })
  }

  fn combine(self, earlier: Int?, later: Int?) -> Int? { earlier else later }
}

test "a total of none differs from no total" {
  options = Options { workers: each(1, 3, 4) }
  expect run_one_sweep(options, Search { remainder: 617 }, 5000, 7).total is some(some(617))
  expect run_one_sweep(options, Search { remainder: none }, 5000, 7).total is some(none)
  expect run_one_sweep(options, Search { remainder: 617 }, 0, 7).total is none
}

type NegativeZeros {}

NegativeZeros is Job {
  Task = ()

  fn run(self, _worker: Int, _task: (), _spawn: fn(())) {}
}

NegativeZeros is SweepJob {
  Result = ()
  Share = F64

  fn work_out(self, _worker: Int, _item: Int) -> ((), F64) { ((), -0.0) }
  fn combine(self, earlier: F64, later: F64) -> F64 { earlier + later }
}

test "a sum of negative zeros keeps its sign" {
  swept = run_one_sweep(Options { workers: each(1, 3, 4) }, NegativeZeros {}, 100, 3)
  expect swept.total is some(total) and total.bits() == 0x8000_0000_0000_0000
}
