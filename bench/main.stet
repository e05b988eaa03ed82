// Times three jobs of the kinds that a simulation might have, on a worker for every core.

import cli
import cores
import random
import stealing { Driver, Job, Options, Report, WorkerCount }
import ../fixtures/drivers { run_one_batch }
import ../fixtures/tree { Range }

type Load = tree | batches | flat
type Percent = Int where 1 <= it <= 100

// Times the scheduler on a lopsided tree, on many short batches, or on flat lists of uneven tasks.
data Arguments {
  load: Load,
  size: Percent = 100,    // how much of the full load to run, in percent
  workers: WorkerCount?,  // threads, or one for each core if it's left out
}

Arguments is cli.Cli { load as "COMMAND" }

// A round of `churn` takes about 2 ns.
const rounds_in_a_microsecond = 560

// Stands in for real work. It's a search, in which about one task in a thousand finds something.
fn churn(seed: Int, rounds: Int) {
  var state = u64(seed) +% 1
  for _ in 0..rounds { state = (state ^ (state >> 29)) *% 0xbf58_476d_1ce4_e5b9 }
  if state >> 54 == 0 { Finds.add(state) }
}

locked port Finds = Checksum { add, total }

type Checksum { sum: u64 = 0 }
fn Checksum.add(edit self, find: u64) { @sum +%= find }
fn Checksum.total(self) -> u64 { @sum }

// One batch that grows from a single task.
type Tree {}

Tree is Job {
  Task = Range

  fn run(self, _worker: Int, range: Range, spawn: fn(Range)) {
    range.spawn_children(spawn)
    churn(range.start, 15)
  }
}

// Batches that are given as lists, and whose tasks have no children.
type Lists { batches: Int, tasks: Int, is_heavy_tailed: Bool }
data Chore { seed: Int, rounds: Int }

Lists is Job {
  Task = Chore

  fn run(self, _worker: Int, chore: Chore, _spawn: fn(Chore)) { churn(chore.seed, chore.rounds) }
}

Lists is Driver {
  Job = Lists
  Result = Report

  fn drive(self, run_batch: fn(Frozen<Lists>, [Chore]) -> Report) -> Report {
    job = Frozen.of(self)
    var rng = random.new(1), chores = List<Chore>(), total = Report {}
    for batch in 0..@batches {
      chores.clear()
      for i in 0..@tasks {
        micros = if @is_heavy_tailed { heavy_tailed_micros(edit rng) } else { 1 }
        chores.push(Chore { seed: batch * @tasks + i, rounds: micros * rounds_in_a_microsecond })
      }

      total.add(run_batch(job, chores))
    }

    total
  }
}

// Most are near 50, and about four in 20,000 are over 100,000. The tail is cut off at 150,000, so
// that no one task is longer than a whole batch should be.
fn heavy_tailed_micros(edit rng: random.Rng) -> Int {
  (45.0 + 2.0 * (1.0 - rng.float()).pow(-1.27)).to_int_clamped(45, 150_000)
}

fn main() -> u8 {
  arguments = cli.read<Arguments>("bench") catch e { return cli.report(e) }
  options = Options { workers: arguments.workers else cores.count() }
  size = arguments.size
  started = Clock.monotonic()
  with Finds = Checksum {} {
    report = match arguments.load {
      :tree => run_one_batch(options, Tree {}, [Range { start: 0, end: 1_000_000 * size }])
      :batches => {
        stealing.with_pool(options, Lists {
          batches: 500 * size,
          tasks: 100,
          is_heavy_tailed: false,
        })
      }
      :flat => {
        stealing.with_pool(options, Lists { batches: 5, tasks: 200 * size, is_heavy_tailed: true })
      }
    }

    Console.print("{report.tasks_run()} tasks, checksum {Finds.total().hex(16)}")
    Log.line("{report} in {Clock.monotonic() - started}")
  }

  0
}
