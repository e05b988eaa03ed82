// README.md says that the stack holds 250,000 generations of a small task once the backlog is full.
// That depends on the machine code, so it needs a real build. Each pool has one worker, since a
// thief would take a chain off the stack.

import stealing { Job, Options, Report }
import ../fixtures/drivers { run_one_batch }
import ../scheduler/worker { Tuning }

const generations = 250_000

// Counts the tasks that have really run.
locked port Runs = Tally { add, take_count }

type Tally { count: Int = 0 }

fn Tally.add(edit self) { @count += 1 }
fn Tally.take_count(edit self) -> Int { replace(edit @count, 0) }

// Fills the deque and the backlog, and then runs a chain whose links are between side tasks that
// have children. Those push each link back out of any room that's made for it.
type Crowded { options: Options }

type CrowdedTask =
  | side(Int)       // how many children it has
  | filler(Int)     // how many more of these lead down to the task that fills the backlog
  | link(Int, Int)  // how many links come after it, and how many came before

Crowded is Job {
  Task = CrowdedTask

  fn run(self, _worker: Int, task: CrowdedTask, spawn: fn(CrowdedTask)) {
    Runs.add()
    match task {
      :side(children) => for _ in 0..children { spawn(:side(0)) }
      :filler(left) => spawn(if left > 0 { :filler(left - 1) } else { :side(@options.backlog) })
      :link(0, _) => {}
      :link(left, done) => {
        spawn(:side(1))
        spawn(:link(left - 1, done + 1))
        spawn(:side(1))
      }
    }
  }
}

// The first filler runs on the spot, at a depth of 1, and the last spawns a side task. That one is
// then at the limit on nesting, so all of its children go to the backlog.
const later_fillers = Tuning {}.nesting - 2

// The same chain with no backlog. A generation's share of the stack depends on the size of a task
// and on where the job spawns, so these differ in both.
data Step<Load: Plain> { left: Int, load: Load }

// A step with none left is a side task, whose child has -1.
fn Step.with_left(self, left: Int) -> Step<Load> { Step { left, load: @load } }

type Straight<Load: Plain> {}

Straight<Load> is Job {
  Task = Step<Load>

  fn run(self, _worker: Int, step: Step<Load>, spawn: fn(Step<Load>)) {
    Runs.add()
    if step.left == 0 { spawn(step.with_left(-1)) }
    if step.left > 1 {
      spawn(step.with_left(0))
      spawn(step.with_left(step.left - 1))
      spawn(step.with_left(0))
    }
  }
}

type Looped<Load: Plain> { sides: Int }

Looped<Load> is Job {
  Task = Step<Load>

  fn run(self, _worker: Int, step: Step<Load>, spawn: fn(Step<Load>)) {
    Runs.add()
    if step.left == 0 { spawn(step.with_left(-1)) }
    if step.left > 1 {
      for _ in 0..@sides { spawn(step.with_left(0)) }
      spawn(step.with_left(step.left - 1))
      for _ in 0..@sides { spawn(step.with_left(0)) }
    }
  }
}

fn check_chains<Load: Plain>(load: Load) {
  options = Options { workers: 1, capacity: 1, backlog: 0 }
  root = Step { left: generations + 1, load }
  check(run_one_batch(options, Straight<Load> {}, [root]), 1 + 5 * generations)
  check(run_one_batch(options, Looped<Load> { sides: 2 }, [root]), 1 + 9 * generations)
}

fn check(report: Report, expected: Int) {
  runs = Runs.take_count()
  if runs != expected { panic("{runs} tasks ran, and not {expected}") }
  if report.tasks_run() != expected { panic("a batch reported the wrong number of tasks") }
  Console.print("{report}")
}

fn main() {
  with Runs = Tally {} {
    // These make tasks of 16, 24 and 32 bytes.
    check_chains(1)
    check_chains((1, 2))
    check_chains((1, 2, 3))

    options = Options { workers: 1 }
    in_filling = later_fillers + 2 + options.backlog
    in_chain = 1 + 5 * generations
    waiting = List.filled(options.capacity - 1, CrowdedTask.side(0))
    chain = CrowdedTask.link(generations, 0)
    roots = waiting + [chain, :filler(later_fillers), chain]
    report = run_one_batch(options, Crowded { options }, roots)
    check(report, options.capacity - 1 + in_filling + 2 * in_chain)
  }
}
