// Runs one batch with a long list or long chains, for the scripts in test/. Nothing here allocates
// during the batch.

import cli
import stealing { Capacity, Driver, Job, Options, Report, WorkerCount }

// Runs one batch, and prints how many of its tasks ran just once.
data Batch {
  workers: WorkerCount,
  capacity: Capacity = 256,
  backlog: Size = 65_536,
  list: Size = 0,    // how many first tasks have no children
  long_task: Size?,  // which of those doesn't end until the others have
}

Batch is cli.Cli {}

locked port Runs = Tally { record, count, count_once }

type Tally { times_run: List<u8>, runs: Int = 0 }

fn Tally.record(edit self, task: Int) {
  @times_run[task] += 1
  @runs += 1
}

fn Tally.count(self) -> Int { @runs }
fn Tally.count_once(self) -> Int { @times_run.count(times => times == 1) }

Batch is Job {
  Task = Int

  fn run(self, _worker: Int, task: Int, _spawn: fn(Int)) {
    if @long_task == task {
      while Runs.count() < @list - 1 {}
    }

    Runs.record(task)
  }
}

Batch is Driver {
  Job = Batch
  Result = Report

  fn drive(self, run_batch: fn(Frozen<Batch>, [Int]) -> Report) -> Report {
    run_batch(Frozen.of(self), List.filled_by(@list, task => task))
  }
}

fn main() -> u8 {
  batch = cli.read<Batch>("long") catch e { return cli.report(e) }
  options = Options { workers: batch.workers, capacity: batch.capacity, backlog: batch.backlog }
  with Runs = Tally { times_run: List.filled(batch.list, u8(0)) } {
    report = stealing.with_pool(options, batch)
    Console.print("ran {Runs.count()}, once {Runs.count_once()}, reported {report.tasks_run()}")
    Console.print("inline {report.run_inline}")
  }

  0
}
