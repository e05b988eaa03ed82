// A pool that sweeps runs an ordinary batch just as a plain pool does.

import stealing { Options, Report, RunBatch, Sweep, SweepDriver, SweepInto }
import ../fixtures/drivers { run_one_batch }
import ../fixtures/lopsided { Hooks, Lopsided }

locked port Journal = Trace { begin, end, order, most_under_way }

type Trace { begun: List<Int> = [], under_way: Int = 0, most: Int = 0 }

fn Trace.begin(edit self, task: Int) {
  @begun.push(task)
  @under_way += 1
  @most = max(@most, @under_way)
}

fn Trace.end(edit self) { @under_way -= 1 }
fn Trace.order(self) -> List<Int> { @begun }
fn Trace.most_under_way(self) -> Int { @most }

with Journal = Trace {}

type Shape =
  | tree   // Task n spawns 2n + 1 and 2n + 2, if they're below 15.
  | chain  // Task n spawns n - 1, down to 1.

Shape is Hooks {
  Task = Int

  fn run(self, _worker: Int, task: Int, spawn: fn(Int)) {
    Journal.begin(task)
    match self {
      :tree => for child in 2 * task + 1..min(2 * task + 3, 15) { spawn(child) }
      :chain => if task > 1 { spawn(task - 1) }
    }

    Journal.end()
  }
}

type BatchAfterSweep { job: Lopsided<Shape>, roots: List<Int> }

BatchAfterSweep is SweepDriver {
  Job = Lopsided<Shape>
  Result = Report

  fn drive(
    self,
    run_batch: RunBatch<Lopsided<Shape>>,
    sweep: Sweep<Lopsided<Shape>>,
    _sweep_into: SweepInto<Lopsided<Shape>>,
  ) -> Report {
    job = Frozen.of(@job)
    _ = sweep(job, 10, 2) catch refusal { panic("{refusal}") }
    run_batch(job, @roots)
  }
}

type Pool = plain | sweeping

fn Pool.run(self, options: Options, shape: Shape, roots: [Int]) -> Report {
  job = Lopsided { hooks: shape }
  match self {
    :plain => run_one_batch(options, job, roots)
    :sweeping => stealing.with_sweeping_pool(options, BatchAfterSweep { job, roots })
  }
}

test "a worker that's alone runs a tree in the same order in either kind of pool" {
  report = each(Pool.all).run(Options { workers: 1, capacity: 2 }, :tree, [0])
  expect Journal.order() == [0, 2, 6, 13, 14, 5, 12, 11, 1, 4, 10, 9, 3, 8, 7]
  expect report == Report { popped: 10, run_inline: 5 }
}

test "just 150 generations of a chain run on the spot in either kind of pool" {
  (length, popped) = each((400, 251), (151, 2), (150, 1))
  report = each(Pool.all).run(Options { workers: 1, capacity: 1 }, :chain, [1, length])
  expect report == Report { popped, run_inline: 150 } and Journal.most_under_way() == 150
}
