// Sweeps items that cost next to nothing, for test/heap.sh and to time the scheduler's own part.
// Once the first sweep has begun, nothing here allocates but `edit_value`, which takes a few bytes.

import cli
import stealing { Options, RunBatch, Sweep, SweepDriver, SweepInto, WorkerCount }
import ../fixtures/lopsided { Hooks, Lopsided }

// Runs some sweeps, and prints the last one's total and tasks.
data Sweeps {
  workers: WorkerCount,
  backlog: Size = 65_536,
  items: Size = 5_000_000,
  piece_size: Int = 1,
  rounds: Size = 1,
  auto: Bool = false,      // whether to have the size picked instead
  just_add: Bool = false,  // whether combining is a plain sum
  list: Bool = false,      // whether to keep the results
  mix: Bool = false,       // whether to run an ordinary batch before each sweep
  edit_job: Bool = false,  // whether to edit the job after each
}

Sweeps is cli.Cli {}

// This is large, so that a copy of the job would be in the heap's log.
type Ballast { bytes: List<u8> }

Ballast is Hooks {}

data Summary { total: Int? = none, tasks: Int = 0, time: Duration = 0s }

Sweeps is SweepDriver {
  Job = Lopsided<Ballast>
  Result = Summary

  fn drive(
    self,
    run_batch: RunBatch<Lopsided<Ballast>>,
    sweep: Sweep<Lopsided<Ballast>>,
    sweep_into: SweepInto<Lopsided<Ballast>>,
  ) -> Summary {
    ballast = Ballast { bytes: List.filled(1 << 20, u8(0)) }
    var job = Frozen.of(Lopsided { hooks: ballast, just_adds: @just_add })
    var results = List.filled(if @list { @items } else { 0 }, -1), summary = Summary {}
    started = Clock.monotonic()
    for _ in 0..@rounds {
      if @mix { _ = run_batch(job, [(); 100]) }
      swept = match (@list, @auto) {
        (true, false) => sweep_into(job, @items, @piece_size, edit results)
        (false, false) => sweep(job, @items, @piece_size)
        (true, true) => stealing.auto_sweep_into(sweep_into, job, @items, edit results)
        (false, true) => stealing.auto_sweep(sweep, job, @items)
      } catch refusal {
        panic("the sweep was refused: {refusal}")
      }

      if @edit_job {
        job.edit_value(value => { value.hooks.bytes[0] +%= 1 })
      }

      time = Clock.monotonic() - started
      summary = Summary { total: swept.total, tasks: swept.report.tasks_run(), time }
    }

    summary
  }
}

fn main() -> u8 {
  sweeps = cli.read<Sweeps>("sweep") catch e { return cli.report(e) }
  options = Options { workers: sweeps.workers, backlog: sweeps.backlog }
  summary = stealing.with_sweeping_pool(options, sweeps)
  if summary.total is some(total) { Console.print("total {total}") }
  Console.print("ran {summary.tasks}, in {summary.time}")
  0
}
