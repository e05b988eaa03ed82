// Runs one batch with a long list or long chains, for the scripts in test/. Nothing here allocates
// during the batch.

import cli
import stealing { Capacity, Driver, Job, Options, Report, WorkerCount }

// Runs one batch, and prints how many of its tasks ran just once.
data Batch {
  workers: WorkerCount,
  capacity: Capacity = 256,
  backlog: Size = 65_536,
  list: Size = 0,         // how many first tasks have no children
  long_task: Size?,       // which of those doesn't end until the others have
  chains: Size = 0,       // how many chains come after those
  links: Positive = 1,    // the length of each chain
  younger: Size = 1,      // how many side tasks a link spawns after the next link
  dry_run: Bool = false,  // whether to get everything ready, and then skip the batch
}

type Positive = Size where it >= 1

Batch is cli.Cli {}

locked port Runs = Tally { record, count, count_once, hash_of_order }

type Tally { times_run: List<u8>, runs: Int = 0, hash: u64 = 0 }

fn Tally.record(edit self, task: Int) {
  @times_run[task] += 1
  @runs += 1
  @hash = (@hash ^ u64(task)) *% 0xbf58_476d_1ce4_e5b9 +% (@hash >> 29)
}

fn Tally.count(self) -> Int { @runs }
fn Tally.count_once(self) -> Int { @times_run.count(times => times == 1) }
fn Tally.hash_of_order(self) -> u64 { @hash }

// The tasks are numbered, with the list first. Then comes each link in turn, followed by its side
// tasks, each of which is followed by its one child.
fn Batch.tasks_per_link(self) -> Int { 1 + 2 * (1 + @younger) }
fn Batch.start_of_chain(self, chain: Int) -> Int { @list + chain * @links * @tasks_per_link() }

Batch is Job {
  Task = Int

  fn run(self, _worker: Int, task: Int, spawn: fn(Int)) {
    if @long_task == task {
      while Runs.count() < @list - 1 {}
    }

    Runs.record(task)
    if task < @list { return }
    (link, place) = ((task - @list) / @tasks_per_link(), (task - @list) % @tasks_per_link())
    if place == 0 {
      spawn(task + 1)
      if (link + 1) % @links > 0 { spawn(task + @tasks_per_link()) }
      for side in 1..=@younger { spawn(task + 1 + 2 * side) }
    } else if place % 2 == 1 {
      spawn(task + 1)
    }
  }
}

Batch is Driver {
  Job = Batch
  Result = Report

  fn drive(self, run_batch: fn(Frozen<Batch>, [Int]) -> Report) -> Report {
    chains = List.filled_by(@chains, chain => @start_of_chain(chain))
    (job, roots) = (Frozen.of(self), List.filled_by(@list, task => task) + chains)
    if @dry_run { Report {} } else { run_batch(job, roots) }
  }
}

fn main() -> u8 {
  batch = cli.read<Batch>("long") catch e { return cli.report(e) }
  options = Options { workers: batch.workers, capacity: batch.capacity, backlog: batch.backlog }
  with Runs = Tally { times_run: List.filled(batch.start_of_chain(batch.chains), u8(0)) } {
    report = stealing.with_pool(options, batch)
    Console.print("ran {Runs.count()}, once {Runs.count_once()}, reported {report.tasks_run()}")
    Console.print("inline {report.run_inline}")
    Console.print("order {Runs.hash_of_order().hex(16)}")
  }

  0
}
