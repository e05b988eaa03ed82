// Runs chains whose tasks or local data are large. How much stack those take depends on the machine
// code, so long.sh also runs this in an ordinary build.

import stealing { Driver, Job, Options, Report, TaskOf }

// Each task adds to the sum, and mixes its number into a hash of the order.
locked port Sum = Tally { add, take_tally }

data Tally { sum: Int = 0, order: u64 = 0 }

fn Tally.add(edit self, amount: Int, task: Int) {
  @sum += amount
  @order = (@order ^ u64(task)) *% 0xbf58_476d_1ce4_e5b9 +% (@order >> 29)
}

fn Tally.take_tally(edit self) -> Tally { replace(edit self, Tally {}) }

// A link spawns a side task and then the next link. Each task fills `places` integers of scratch.
type Chain<Load: Plain, places> {}
data Step<Load: Plain> { left: Int, is_link: Bool, load: Load }

Chain<Load, places> is Job {
  Task = Step<Load>

  fn run(self, _worker: Int, step: Step<Load>, spawn: fn(Step<Load>)) {
    var scratch = [0; places]
    for i in 0..places { scratch[(i * 7 + step.left) % places] += 1 }
    Sum.add(scratch[step.left % places], 2 * step.left + Int(step.is_link))
    if step.is_link and step.left > 0 {
      spawn(Step { ..step, is_link: false })
      spawn(Step { ..step, left: step.left - 1 })
    }
  }
}

type OneBatch<J: Job> { job: J, roots: List<TaskOf<J>> }

OneBatch<J> is Driver {
  Job = J
  Result = Report

  fn drive(self, run_batch: fn(Frozen<J>, [TaskOf<J>]) -> Report) -> Report {
    run_batch(Frozen.of(@job), @roots)
  }
}

// Checks that a batch had that many tasks, and returns the hash of their order.
fn check(report: Report, tasks: Int) -> u64 {
  tally = Sum.take_tally()
  if tally.sum != tasks { panic("the sum was {tally.sum}, and not {tasks}") }
  if report.tasks_run() != tasks { panic("a batch reported the wrong number of tasks") }
  tally.order
}

fn check_chains<J: Job>(job: J, first_link: fn(Int) -> TaskOf<J>) {
  one = OneBatch { job, roots: [first_link(1300)] }
  order = check(stealing.with_pool(Options { workers: 1 }, one), 2601)
  if check(stealing.with_pool(Options { workers: 1 }, one), 2601) != order {
    panic("one worker didn't repeat its order")
  }

  eight = OneBatch { job, roots: List.filled(8, first_link(2000)) }
  for workers in [1, 2, 4] {
    _ = check(stealing.with_pool(Options { workers }, eight), 32_008)
  }
}

fn main() {
  with Sum = Tally {} {
    check_chains(Chain<(), 8192> {}, left => Step { left, is_link: true, load: () })
    check_chains(Chain<[Int; 4096], 1> {}, left => Step { left, is_link: true, load: [7; 4096] })
  }
}
