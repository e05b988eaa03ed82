// Runs the scheduler on real threads, which the other tests only simulate. The tasks do next to
// nothing, so that the workers spend their time fighting over the locks.

import runtime
import stealing { Driver, Job, Options, Report }
import ../fixtures/drivers { run_one_batch }
import ../fixtures/tree { Range }

const stripes = 64

// Counts how often each task has run. The counts are spread over several locks, since a single one
// would make the workers take turns.
port Marks {
  mark(task: Int)
  remove_mark(task: Int) -> Bool
}

locked type MarkStripe { counts: List<Int> }

MarkStripe is Marks {
  fn mark(edit self, task: Int) { @counts[task / stripes] += 1 }

  // Returns true if the task had run exactly once.
  fn remove_mark(edit self, task: Int) -> Bool { replace(edit @counts[task / stripes], 0) == 1 }
}

type Tree {}

Tree is Job {
  Task = Range

  fn run(self, _worker: Int, range: Range, spawn: fn(Range)) {
    range.spawn_children(spawn)
    Marks.mark(range.start)
  }
}

data Load { batches: Int, roots: Int, tasks_per_root: Int }

Load is Driver {
  Job = Tree
  Result = Report

  fn drive(self, run_batch: fn(Frozen<Tree>, [Range]) -> Report) -> Report {
    job = Frozen.of(Tree {})
    size = @tasks_per_root
    roots = List.filled_by(@roots, i => Range { start: i * size, end: (i + 1) * size })
    var total = Report {}
    for _ in 0..@batches {
      report = run_batch(job, roots)
      if report.tasks_run() != @roots * size { panic("a batch reported the wrong number of tasks") }
      for task in 0..@roots * size {
        if not Marks.remove_mark(task) { panic("task {task} hadn't run exactly once") }
      }

      total.add(report)
    }

    total
  }
}

fn check(options: Options, load: Load) {
  start = Clock.monotonic()
  counts = List.filled(load.roots * load.tasks_per_root / stripes + 1, 0)
  report = with Marks = List.filled_by(stripes, _ => MarkStripe { counts }) {
    stealing.with_pool(options, load)
  }

  Console.print("{options} {load}: {report} in {Clock.monotonic() - start}")
}

// Counts the tasks that each worker has really run, since a report is only the scheduler's word.
port Runs {
  add(worker: Int)
  count(worker: Int) -> Int
}

// The padding keeps the workers' counts off each other's cache lines.
locked type RunCount { runs: Int = 0, padding: [u8; 128] = [0; 128] }

RunCount is Runs {
  fn add(edit self, _worker: Int) { @runs += 1 }
  fn count(self, _worker: Int) -> Int { @runs }
}

fn check_count(workers: Int, report: Report, expected: Int) {
  runs = List.filled_by(workers, worker => Runs.count(worker)).sum()
  if runs != expected { panic("{runs} tasks ran, and not {expected}") }
  if report.tasks_run() != expected { panic("a batch reported the wrong number of tasks") }
}

// A binary tree, in which each subtree of 4,096 leaves also has a long chain of tasks.
type Chains { count: Int, length: Int }
type ChainTask = split(Int) | link(Int)

Chains is Job {
  Task = ChainTask

  fn run(self, worker: Int, task: ChainTask, spawn: fn(ChainTask)) {
    Runs.add(worker)
    match task {
      :split(1) => {}
      :split(count) => {
        if count == 4096 { spawn(:link(@length)) }
        spawn(:split(count / 2))
        spawn(:split(count / 2))
      }
      :link(1) => {}
      :link(left) => spawn(:link(left - 1))
    }
  }
}

// Chains in which each link spawns some empty side tasks, and then the next link. The batch lists
// them after `empty_roots` other tasks. A link may also spawn some `followers` last, each of which
// has an empty child.
data Walks { count: Int, length: Int, sides: Int = 1, followers: Int = 0, empty_roots: Int = 0 }
type WalkTask = empty | follower | link(Int)

Walks is Job {
  Task = WalkTask

  fn run(self, worker: Int, task: WalkTask, spawn: fn(WalkTask)) {
    Runs.add(worker)
    if task is :follower { spawn(:empty) }
    if task is :link(left) and left > 1 {
      for _ in 0..@sides { spawn(:empty) }
      spawn(:link(left - 1))
      for _ in 0..@followers { spawn(:follower) }
    }
  }
}

fn check_walks(options: Options, walks: Walks) {
  with Runs = List.filled_by(options.workers, _ => RunCount {}) {
    empties = List.filled(walks.empty_roots, WalkTask.empty)
    links = List.filled(walks.count, WalkTask.link(walks.length))
    report = run_one_batch(options, walks, empties + links)
    in_each = walks.length + (walks.sides + 2 * walks.followers) * (walks.length - 1)
    check_count(options.workers, report, walks.empty_roots + walks.count * in_each)
    Console.print("{options} {walks}: {report}")
  }
}

// A driver edits its job between batches. That copies the job if any worker still holds it.
type Table { bytes: List<u8> }

Table is Job {
  Task = Int

  fn run(self, _worker: Int, _task: Int, _spawn: fn(Int)) {}
}

data Edits { batches: Int, size: Size }

Edits is Driver {
  Job = Table
  Result = Bool

  // Returns true if the job was never copied.
  fn drive(self, run_batch: fn(Frozen<Table>, [Int]) -> Report) -> Bool {
    var job = Frozen.of(Table { bytes: List.filled(@size, u8(1)) })
    limit = memory_in_use() + @size / 2
    for _ in 0..@batches {
      _ = run_batch(job, [0; 1000])
      job.edit_value(value => { value.bytes[0] +%= 1 })
      if memory_in_use() > limit { return false }
    }

    true
  }
}

fn memory_in_use() -> Int {
  runtime.read(:memory_long_lived) else panic("can't measure memory")
}

fn main() {
  // This comes first, while there's no freed memory for a copy to reuse.
  if not stealing.with_pool(Options { workers: 4 }, Edits { batches: 2000, size: 64 << 20 }) {
    panic("a worker still held the job after its batch")
  }

  for workers in [1, 2, 4, 16] {
    for capacity in [1, 7, 256] {
      check(Options { workers, capacity }, Load { batches: 2, roots: 1, tasks_per_root: 300_000 })
      check(Options { workers, capacity }, Load { batches: 2, roots: 50_000, tasks_per_root: 2 })
      check(Options { workers, capacity }, Load { batches: 500, roots: 3, tasks_per_root: 30 })
    }
  }

  check(Options { workers: 256 }, Load { batches: 3, roots: 1, tasks_per_root: 300_000 })

  // This is more than the deques and the backlog hold.
  check(Options { workers: 4 }, Load { batches: 2, roots: 300_000, tasks_per_root: 1 })

  // A worker that has filled its deque on purpose mustn't run a whole chain on its stack.
  chains = Chains { count: 16 * 4096, length: 4_000_000 }
  with Runs = List.filled_by(2, _ => RunCount {}) {
    report = run_one_batch(Options { workers: 2, capacity: 64 }, chains, [:split(chains.count)])
    check_count(2, report, 2 * chains.count - 1 + 16 * chains.length)
    Console.print("{report}")
  }

  // These walks have to finish even when the backlog is full, as the small ones soon are.
  for (workers, backlog) in [(1, 65_536), (2, 65_536), (4, 65_536), (1, 0), (1, 3), (2, 3)] {
    options = Options { workers, backlog }

    // These are far too long for the stack.
    check_walks(options, Walks { count: 1, length: 3_000_000 })
    check_walks(options, Walks { count: 4, length: 3_000_000 })

    // On one worker, the first of these takes the deque's last place, and the second is refused.
    for sides in 0..=2 {
      check_walks(options, Walks { count: 2, length: 3_000_000, sides, empty_roots: 255 })
    }

    // The side tasks mustn't always get the room that's made for the link.
    narrow = Options { ..options, capacity: 1 }
    check_walks(narrow, Walks { count: 1, length: 3_000_000, sides: 2 })
    check_walks(narrow, Walks { count: 4, length: 1_000_000 })

    // A follower pushes the link out of the deque again, so on one worker with no backlog this walk
    // is nearly all on the stack. README.md gives this length.
    check_walks(narrow, Walks { count: 4, length: 250_000, followers: 1 })
  }
}
