// A driver edits its job between batches. That copies the job if any worker still holds it.
//
// Careful: this needs a process of its own, in which there's no freed memory for a copy to reuse.

import runtime
import stealing { Driver, Job, Options, Report }

type Table { bytes: List<u8> }

Table is Job {
  Task = Int

  fn run(self, _worker: Int, _task: Int, _spawn: fn(Int)) {}
}

data Edits { batches: Int, size: Size }

Edits is Driver {
  Job = Table
  Result = Bool

  // Returns true if the job was never copied.
  fn drive(self, run_batch: fn(Frozen<Table>, [Int]) -> Report) -> Bool {
    var job = Frozen.of(Table { bytes: List.filled(@size, u8(1)) })
    limit = memory_in_use() + @size / 2
    for _ in 0..@batches {
      _ = run_batch(job, [0; 1000])
      job.edit_value(value => { value.bytes[0] +%= 1 })
      if memory_in_use() > limit { return false }
    }

    true
  }
}

fn memory_in_use() -> Int {
  runtime.read(:memory_long_lived) else panic("can't measure memory")
}

fn main() {
  if not stealing.with_pool(Options { workers: 4 }, Edits { batches: 2000, size: 64 << 20 }) {
    panic("a worker still held the job after its batch")
  }
}
