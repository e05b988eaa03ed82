// Runs one sweep whose shares are large, for the scripts in test/. Nothing here allocates once the
// driver has begun, until the pool has stopped.

import cli
import stealing { Job, Options, RunBatch, Sweep, SweepDriver, SweepInto, SweepJob, WorkerCount }

type Load = histogram | lopsided

// Runs a sweep, and prints each run of equal places in its total, and how many tasks it had.
data Arguments {
  load: Load,
  workers: WorkerCount,
  items: Size,
  piece_size: Int?,  // The package picks one if it's left out.
}

Arguments is cli.Cli { load as "COMMAND" }

// A share is 512 KB. Each item falls in one bin.
type Histogram {}
data Bins { counts: [Int; bins] }
const bins = 65_536

Histogram is Job {
  Task = ()

  fn run(self, _worker: Int, _task: (), _spawn: fn(())) {}
}

Histogram is SweepJob {
  Result = ()
  Share = Bins

  fn work_out(self, _worker: Int, item: Int) -> ((), Bins) {
    var share = Bins { counts: [0; bins] }
    share.counts[item % bins] = 1
    ((), share)
  }

  fn combine(self, earlier: Bins, later: Bins) -> Bins {
    var sum = copy earlier
    for bin in 0..bins { sum.counts[bin] += later.counts[bin] }
    sum
  }
}

// A share is 1 MB, and each of its places is what sweep.stet's whole share is.
type Lopsided {}
const places = 131_072

Lopsided is Job {
  Task = ()

  fn run(self, _worker: Int, _task: (), _spawn: fn(())) {}
}

Lopsided is SweepJob {
  Result = ()
  Share = [Int; places]

  fn work_out(self, _worker: Int, item: Int) -> ((), [Int; places]) { ((), [item + 1; places]) }
  fn combine(self, earlier: [Int; places], later: [Int; places]) -> [Int; places] {
    var mix = copy earlier
    for i in 0..places { mix[i] = (2 * earlier[i] + 3 * later[i]) % 1_000_000_007 }
    mix
  }
}

type OneSweep<J: SweepJob> { job: Frozen<J>, items: Size, piece_size: Int? }
type ShareOf<J: SweepJob> = J.Share

OneSweep<J> is SweepDriver {
  Job = J
  Result = stealing.Swept<ShareOf<J>>

  fn drive(
    self,
    _run_batch: RunBatch<J>,
    sweep: Sweep<J>,
    _sweep_into: SweepInto<J>,
  ) -> stealing.Swept<ShareOf<J>> {
    match @piece_size {
      some(size) => sweep(@job, @items, size)
      none => stealing.auto_sweep(sweep, @job, @items)
    } catch refusal {
      panic("the sweep was refused: {refusal}")
    }
  }
}

fn Arguments.sweep<J: SweepJob>(self, job: J) -> stealing.Swept<ShareOf<J>> {
  driver = OneSweep<J> { job: Frozen.of(job), items: @items, piece_size: @piece_size }
  stealing.with_sweeping_pool(Options { workers: @workers }, driver)
}

fn print_runs(total: [Int]) {
  for run in total.chunks_by(value => value) { Console.print("{run.size} of {run[0]}") }
}

fn main() -> u8 {
  arguments = cli.read<Arguments>("shares") catch e { return cli.report(e) }
  report = match arguments.load {
    :histogram => {
      swept = arguments.sweep(Histogram {})
      if swept.total is some(total) { print_runs(total.counts) }
      swept.report
    }
    :lopsided => {
      swept = arguments.sweep(Lopsided {})
      if swept.total is some(total) { print_runs(total) }
      swept.report
    }
  }

  Console.print("ran {report.tasks_run()}")
  0
}
