// Checks that each task runs exactly once on real threads. The tasks do next to nothing, so that
// the workers spend their time fighting over the locks.

import stealing { Driver, Job, Options, Report }
import ../fixtures/tree { Range }

const stripes = 64

// Counts how often each task has run. The counts are spread over several locks, since a single one
// would make the workers take turns.
port Marks {
  mark(task: Int)
  remove_mark(task: Int) -> Bool
}

locked type MarkStripe { counts: List<Int> }

MarkStripe is Marks {
  fn mark(edit self, task: Int) { @counts[task / stripes] += 1 }

  // Returns true if the task had run exactly once.
  fn remove_mark(edit self, task: Int) -> Bool { replace(edit @counts[task / stripes], 0) == 1 }
}

type Tree {}

Tree is Job {
  Task = Range

  fn run(self, _worker: Int, range: Range, spawn: fn(Range)) {
    range.spawn_children(spawn)
    Marks.mark(range.start)
  }
}

data Load { batches: Int, roots: Int, tasks_per_root: Int }

Load is Driver {
  Job = Tree
  Result = Report

  fn drive(self, run_batch: fn(Frozen<Tree>, [Range]) -> Report) -> Report {
    job = Frozen.of(Tree {})
    size = @tasks_per_root
    roots = List.filled_by(@roots, i => Range { start: i * size, end: (i + 1) * size })
    var total = Report {}
    for _ in 0..@batches {
      report = run_batch(job, roots)
      if report.tasks_run() != @roots * size { panic("a batch reported the wrong number of tasks") }
      for task in 0..@roots * size {
        if not Marks.remove_mark(task) { panic("task {task} hadn't run exactly once") }
      }

      total.add(report)
    }

    total
  }
}

fn check(options: Options, load: Load) {
  start = Clock.monotonic()
  counts = List.filled(load.roots * load.tasks_per_root / stripes + 1, 0)
  report = with Marks = List.filled_by(stripes, _ => MarkStripe { counts }) {
    stealing.with_pool(options, load)
  }

  Console.print("{options} {load}: {report} in {Clock.monotonic() - start}")
}

fn main() {
  for workers in [1, 2, 4, 16] {
    for capacity in [1, 7, 256] {
      check(Options { workers, capacity }, Load { batches: 2, roots: 1, tasks_per_root: 300_000 })
      check(Options { workers, capacity }, Load { batches: 2, roots: 50_000, tasks_per_root: 2 })
      check(Options { workers, capacity }, Load { batches: 500, roots: 3, tasks_per_root: 30 })
    }
  }

  check(Options { workers: 256 }, Load { batches: 3, roots: 1, tasks_per_root: 300_000 })

  // This is more than the deques and the backlog hold.
  check(Options { workers: 4 }, Load { batches: 2, roots: 300_000, tasks_per_root: 1 })
}
