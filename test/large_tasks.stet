// Runs chains whose tasks or local data are large. How much stack those take depends on the machine
// code, so ordinary_build.sh also runs this.

import random
import stealing { Job, Options, Report, TaskOf }
import ../fixtures/drivers { run_one_batch }

// Each task adds to the sum, and mixes its number into a hash of the order.
locked port Sum = Tally { add, take_tally }

data Tally { sum: Int = 0, order: u64 = 0 }

fn Tally.add(edit self, amount: Int, task: Int) {
  @sum += amount
  @order = (@order ^ u64(task)) *% 0xbf58_476d_1ce4_e5b9 +% (@order >> 29)
}

fn Tally.take_tally(edit self) -> Tally { replace(edit self, Tally {}) }

// A link spawns a side task and then the next link. Each task fills `places` integers of scratch.
type Chain<Load: Plain, places> {}
data Step<Load: Plain> { left: Int, is_link: Bool, load: Load }

Chain<Load, places> is Job {
  Task = Step<Load>

  fn run(self, _worker: Int, step: Step<Load>, spawn: fn(Step<Load>)) {
    var scratch = [0; places]
    for i in 0..places { scratch[(i * 7 + step.left) % places] += 1 }
    Sum.add(scratch[step.left % places], 2 * step.left + Int(step.is_link))
    if step.is_link and step.left > 0 {
      spawn(Step { ..step, is_link: false })
      spawn(Step { ..step, left: step.left - 1 })
    }
  }
}

// Checks that a batch had that many tasks, and returns the hash of their order.
fn check(report: Report, tasks: Int) -> u64 {
  tally = Sum.take_tally()
  if tally.sum != tasks { panic("the sum was {tally.sum}, and not {tasks}") }
  if report.tasks_run() != tasks { panic("a batch reported the wrong number of tasks") }
  tally.order
}

fn check_chains<J: Job>(job: J, first_link: fn(Int) -> TaskOf<J>) {
  one = [first_link(1300)].list()
  order = check(run_one_batch(Options { workers: 1 }, job, one), 2601)
  if check(run_one_batch(Options { workers: 1 }, job, one), 2601) != order {
    panic("one worker didn't repeat its order")
  }

  eight = List.filled(8, first_link(2000))
  for workers in [1, 2, 4] {
    _ = check(run_one_batch(Options { workers }, job, eight), 32_008)
  }
}

// README.md's limits, which the job below is right at.
const task_bytes = 40_000
const local_bytes = 100_000

// Each link spawns the next, between some older and some younger side tasks. The older ones are
// plain chains themselves.
data Bushy { links: Int, older: Int, older_links: Int, younger: Int }
type Heavy = Step<[Int; task_bytes / 8 - 2]>

fn Bushy.count_tasks(self) -> Int { 1 + @links * (1 + @older * (1 + @older_links) + @younger) }

Bushy is Job {
  Task = Heavy

  fn run(self, _worker: Int, step: Heavy, spawn: fn(Heavy)) {
    var scratch = [0; local_bytes / 8]
    scratch[step.left] = 1
    if step.left > 0 and step.is_link {
      for _ in 0..@older { spawn(Step { ..step, left: @older_links, is_link: false }) }
      spawn(Step { ..step, left: step.left - 1 })
      for _ in 0..@younger { spawn(Step { ..step, left: 0 }) }
    } else if step.left > 0 {
      spawn(Step { ..step, left: step.left - 1 })
    }

    // Both are still needed once the children have run.
    Sum.add(scratch[step.left * step.load[step.left]], step.left)
  }
}

// No job within the limits runs out of stack, if the backlog has a place for each task.
fn check_drawn_batch(edit rng: random.Rng) {
  job = Bushy {
    links: 100 + rng.below(1500),
    older: rng.below(3),
    older_links: rng.below(3),
    younger: rng.below(3),
  }

  link = Heavy { left: job.links, is_link: true, load: [1; task_bytes / 8 - 2] }
  (chains, singles) = (1 + rng.below(4), rng.below(300))
  roots = List.filled(singles, Heavy { ..link, left: 0 }) + List.filled(chains, link)
  tasks = singles + chains * job.count_tasks()
  options = Options { workers: 1 + rng.below(4), capacity: 1 << rng.below(9), backlog: tasks }
  Log.line("{options} {job}, {chains} chains after {singles} single tasks")
  _ = check(run_one_batch(options, job, roots), tasks)
}

fn main() {
  with Sum = Tally {} {
    var rng = random.new(1)
    for _ in 0..40 { check_drawn_batch(edit rng) }
    check_chains(Chain<(), 8192> {}, left => Step { left, is_link: true, load: () })
    check_chains(Chain<[Int; 4096], 1> {}, left => Step { left, is_link: true, load: [7; 4096] })
  }
}
