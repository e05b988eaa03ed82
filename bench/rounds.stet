// Runs rounds of batches that take every path through the scheduler, for test/heap.sh. Nothing here
// allocates once the first round has begun.

import cli
import stealing { Driver, Job, Options, Report, WorkerCount }

// Runs some rounds of batches, and prints how many tasks they had.
data Rounds { rounds: Size, workers: WorkerCount }

Rounds is cli.Cli {}

type Shapes {}
type Shape = leaf | tree(Int) | walk(Int)

Shapes is Job {
  Task = Shape

  fn run(self, _worker: Int, shape: Shape, spawn: fn(Shape)) {
    match shape {
      :tree(depth) if depth > 0 => for _ in 0..2 { spawn(:tree(depth - 1)) }
      :walk(left) if left > 0 => {
        spawn(:leaf)
        spawn(:walk(left - 1))
      }
      else => {}
    }
  }
}

Rounds is Driver {
  Job = Shapes
  Result = Int

  fn drive(self, run_batch: fn(Frozen<Shapes>, [Shape]) -> Report) -> Int {
    job = Frozen.of(Shapes {})

    // This is more than the deques and the backlog hold, so the walks find the backlog full.
    long = List.filled_by(70_000, i => if i % 10_000 == 0 { Shape.walk(50_000) } else { :leaf })
    var total = Report {}
    for _ in 0..@rounds {
      total.add(run_batch(job, long))
      total.add(run_batch(job, [:tree(14)]))
      for size in 0..2000 { total.add(run_batch(job, long[1..1 + size % 20])) }
    }

    total.tasks_run()
  }
}

fn main() -> u8 {
  rounds = cli.read<Rounds>("rounds") catch e { return cli.report(e) }
  Console.print("{stealing.with_pool(Options { workers: rounds.workers, capacity: 8 }, rounds)}")
  0
}
