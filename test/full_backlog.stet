// README.md says that the stack holds 250,000 generations of a small task once the backlog is full.
// That depends on the machine code, so it needs a real build. Each pool has one worker, since a
// thief would take a chain off the stack.

import stealing { Driver, Job, Options, Report }

const generations = 250_000

// Counts the tasks that have really run.
locked port Runs = Tally { add, take_count }

type Tally { count: Int = 0 }

fn Tally.add(edit self) { @count += 1 }
fn Tally.take_count(edit self) -> Int { replace(edit @count, 0) }

// Fills the deque and the backlog, and then runs a chain whose links are between side tasks that
// have children. Those push each link back out of any room that's made for it.
type Flooded { options: Options }

type FloodedTask =
  | side(Int)       // how many children it has
  | flood(Int)      // how many generations are left before the one that fills the backlog
  | link(Int, Int)  // how many links come after it, and how many came before

Flooded is Job {
  Task = FloodedTask

  fn run(self, _worker: Int, task: FloodedTask, spawn: fn(FloodedTask)) {
    Runs.add()
    match task {
      :side(children) => for _ in 0..children { spawn(:side(0)) }
      :flood(left) => spawn(if left > 0 { :flood(left - 1) } else { :side(@options.backlog) })
      :link(0, _) => {}
      :link(left, done) => {
        spawn(:side(1))
        spawn(:link(left - 1, done + 1))
        spawn(:side(1))
      }
    }
  }
}

// The flood's last task is then at the limit on nesting, so all of its children go to the backlog.
const flood_length = 1022

Flooded is Driver {
  Job = Flooded
  Result = Report

  fn drive(self, run_batch: fn(Frozen<Flooded>, [FloodedTask]) -> Report) -> Report {
    waiting = List.filled(@options.capacity - 1, FloodedTask.side(0))
    chain = FloodedTask.link(generations, 0)
    run_batch(Frozen.of(self), waiting + [chain, :flood(flood_length), chain])
  }
}

fn check(report: Report, expected: Int) {
  runs = Runs.take_count()
  if runs != expected { panic("{runs} tasks ran, and not {expected}") }
  if report.tasks_run() != expected { panic("a batch reported the wrong number of tasks") }
  Console.print("{report}")
}

fn main() {
  with Runs = Tally {} {
    options = Options { workers: 1 }
    in_flood = flood_length + 2 + options.backlog
    in_chain = 1 + 5 * generations
    report = stealing.with_pool(options, Flooded { options })
    check(report, options.capacity - 1 + in_flood + 2 * in_chain)
  }
}
