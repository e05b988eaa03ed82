// Runs chains that are far too long for the stack, on real threads.

import stealing { Job, Options, Report }
import ../fixtures/drivers { run_one_batch }

// Counts the tasks that each worker has really run, since a report is only the scheduler's word.
port Runs {
  add(worker: Int)
  count(worker: Int) -> Int
}

// The padding keeps the workers' counts off each other's cache lines.
locked type RunCount { runs: Int = 0, padding: [u8; 128] = [0; 128] }

RunCount is Runs {
  fn add(edit self, _worker: Int) { @runs += 1 }
  fn count(self, _worker: Int) -> Int { @runs }
}

fn check_count(workers: Int, report: Report, expected: Int) {
  runs = List.filled_by(workers, worker => Runs.count(worker)).sum()
  if runs != expected { panic("{runs} tasks ran, and not {expected}") }
  if report.tasks_run() != expected { panic("a batch reported the wrong number of tasks") }
}

// A binary tree, in which each subtree of 4,096 leaves also has a long chain of tasks.
type Chains { count: Int, length: Int }
type ChainTask = split(Int) | link(Int)

Chains is Job {
  Task = ChainTask

  fn run(self, worker: Int, task: ChainTask, spawn: fn(ChainTask)) {
    Runs.add(worker)
    match task {
      :split(1) => {}
      :split(count) => {
        if count == 4096 { spawn(:link(@length)) }
        spawn(:split(count / 2))
        spawn(:split(count / 2))
      }
      :link(1) => {}
      :link(left) => spawn(:link(left - 1))
    }
  }
}

// A worker that has filled its deque on purpose mustn't run a whole chain on its stack.
fn check_chains_in_a_tree() {
  chains = Chains { count: 16 * 4096, length: 4_000_000 }
  with Runs = List.filled_by(2, _ => RunCount {}) {
    report = run_one_batch(Options { workers: 2, capacity: 64 }, chains, [:split(chains.count)])
    check_count(2, report, 2 * chains.count - 1 + 16 * chains.length)
    Console.print("{report}")
  }
}

// Chains in which each link spawns some empty side tasks, and then the next link. The batch lists
// them after `empty_roots` other tasks. A link may also spawn some `followers` last, each of which
// has an empty child.
data Walks { count: Int, length: Int, sides: Int = 1, followers: Int = 0, empty_roots: Int = 0 }
type WalkTask = empty | follower | link(Int)

Walks is Job {
  Task = WalkTask

  fn run(self, worker: Int, task: WalkTask, spawn: fn(WalkTask)) {
    Runs.add(worker)
    if task is :follower { spawn(:empty) }
    if task is :link(left) and left > 1 {
      for _ in 0..@sides { spawn(:empty) }
      spawn(:link(left - 1))
      for _ in 0..@followers { spawn(:follower) }
    }
  }
}

fn check_walks(options: Options, walks: Walks) {
  with Runs = List.filled_by(options.workers, _ => RunCount {}) {
    empties = List.filled(walks.empty_roots, WalkTask.empty)
    links = List.filled(walks.count, WalkTask.link(walks.length))
    report = run_one_batch(options, walks, empties + links)
    in_each = walks.length + (walks.sides + 2 * walks.followers) * (walks.length - 1)
    check_count(options.workers, report, walks.empty_roots + walks.count * in_each)
    Console.print("{options} {walks}: {report}")
  }
}

fn check_all_walks(options: Options) {
  check_walks(options, Walks { count: 1, length: 3_000_000 })
  check_walks(options, Walks { count: 4, length: 3_000_000 })

  // On one worker, the first of these takes the deque's last place, and the second is refused.
  for sides in 0..=2 {
    check_walks(options, Walks { count: 2, length: 3_000_000, sides, empty_roots: 255 })
  }

  // The side tasks mustn't always get the room that's made for the link.
  narrow = Options { ..options, capacity: 1 }
  check_walks(narrow, Walks { count: 1, length: 3_000_000, sides: 2 })
  check_walks(narrow, Walks { count: 4, length: 1_000_000 })

  // A follower pushes the link out of the deque again, so on one worker with no backlog this walk
  // is nearly all on the stack. README.md gives this length.
  check_walks(narrow, Walks { count: 4, length: 250_000, followers: 1 })
}

fn main() {
  check_chains_in_a_tree()

  // The walks have to finish even when the backlog is full, as the small ones soon are.
  for (workers, backlog) in [(1, 65_536), (2, 65_536), (4, 65_536), (1, 0), (1, 3), (2, 3)] {
    check_all_walks(Options { workers, backlog })
  }
}
