# stealing

This package spreads a job across threads when some of its pieces cost far more than others, as
they often do in a simulation. Each worker thread keeps its waiting tasks in a deque of a fixed
capacity. An idle worker steals half of another's, and a task that finds its deque full runs on the
spot. The scheduler allocates nothing after startup.

## Running a batch of tasks

In your project, add the package:

    stet add PATH/TO/THIS/FOLDER local/stealing

Then write `trusted` at the end of its line in your package.stet, since only a trusted package may
start threads. Save this program as src/main.stet, and `stet run` prints `9592 primes`.

```stet
// Counts primes. Most numbers are ruled out at once, but a large prime takes many divisions.

import cores
import local/stealing { Driver, Job, Options, Report }

// Tasks hand over their results through a locked port.
locked port Found = Tally { add, total }

type Tally { count: Int = 0 }
fn Tally.add(edit self, count: Int) { @count += count }
fn Tally.total(self) -> Int { @count }

// A task is any plain value, and a job holds what all of a batch's tasks read.
data Range { start: Int, end: Int }
type Search { grain: Int }

Search is Job {
  Task = Range

  fn run(self, _worker: Int, range: Range, spawn: fn(Range)) {
    if range.end - range.start > @grain {
      middle = (range.start + range.end) / 2
      spawn(Range { start: range.start, end: middle })
      spawn(Range { start: middle, end: range.end })
    } else {
      var count = 0
      for n in range.start..range.end { count += Int(is_prime(n)) }
      Found.add(count)
    }
  }
}

fn is_prime(n: Int) -> Bool {
  for divisor in 2..=n.isqrt() {
    if n % divisor == 0 { return false }
  }

  n >= 2
}

// A driver runs as many batches as it likes, on the same threads.
type CountPrimes { below: Int }

CountPrimes is Driver {
  Job = Search
  Result = Int

  fn drive(self, run_batch: fn(Frozen<Search>, [Range]) -> Report) -> Int {
    _ = run_batch(Frozen.of(Search { grain: 1000 }), [Range { start: 0, end: @below }])
    Found.total()
  }
}

fn main() {
  with Found = Tally {} {
    count = stealing.with_pool(Options { workers: cores.count() }, CountPrimes { below: 100_000 })
    Console.print("{count} primes")
  }
}
```

Call `with_pool` from main's own task. It starts the threads, runs your driver, stops the threads
and returns the driver's result. Each `run_batch` returns when its tasks and all of their children
have finished, with a report of how many were popped, stolen and run on the spot. Between batches,
you can change the job's data with `edit_value`, as demo/simulation.stet does.

A task can't wait or fail, and a driver can't fail, so report errors as values. A panic ends the
program.

| Option | What it sets | Default |
|-|-|-|
| `workers` | The number of threads, from 1 to 256, counting the caller's | You have to give it |
| `capacity` | The most tasks that can wait in each worker's deque | 256 |
| `backlog` | The most tasks that can wait outside the deques, which may be 0 | 65,536 |

## Sweeping a range of items

A sweep works out the items from 0 up to a count, and you write no splitting or locking. Each item
gives a result, which can go to its place in a list, and a share of a total. The items are cut into
pieces, and their shares are combined in an order that only the count and the piece size decide. So
the total is the same on every pool, bit for bit, even if it's a sum of floats. Your `combine`
needn't be associative or commutative, and needs no zero.

[examples/springs.stet](examples/springs.stet) is a whole program to start from. Its job is a
`SweepJob`, and it passes a `SweepDriver` to `with_sweeping_pool`. That driver can mix ordinary
batches with these calls:

- `sweep(job, count, piece_size)` returns the total, which is none if there are no items.
- `sweep_into(job, count, piece_size, edit results)` also fills in your list, without copying it.
- `stealing.auto_sweep(sweep, job, count)` and `stealing.auto_sweep_into(sweep_into, job, count,
  edit results)` pick the size for you. It's the count divided by 10,000, rounded up.

Each returns a `Swept`, which has the total, a report and the size that was used. It fails with a
`Refusal` if the count is negative, the size is under 1 or the list has another length. The
`capacity` and the `backlog` don't affect a sweep.

## Staying within the stack

A task that runs on the spot is on its parent's stack, and a program that runs out of stack stops
with `Depth`. Nothing checks the limits below, and a short trial may pass. They're for a program
from `stet build`. A development build, such as `stet run` makes, may also keep a copy of the task
for each `spawn` that's written in `run`, so count those as local data.

**Keep a task within 40,000 bytes, and a job's local data within 100,000.** Such a job has
enough stack as long as the backlog has room. Local data is the variables of `run` and of whatever
it calls. The job's own fields don't count, and a List or a Box is only a few words. So keep large
data in those, and put an index in the task.

**Keep a sweep's share within 1 MB, and a result within 4 MB.** On 256 workers, a share that large
reserves 48 GB of address space.

If your data has to be larger, build with a stack that's larger in proportion. The default is 64
MiB, so `--stack 268435456` is for four times these sizes.

**Make the backlog large enough that it doesn't fill.** It's where a long chain of tasks goes to get
off the stack. With a place for each task of your largest batch, children included, it never fills.
Its room only becomes resident memory when it's used, so a generous size costs little, though one
that can't be reserved stops the program at startup.

- Most chains need far less than that, since only about one generation in 150 goes there.
- A job that spreads through a grid or a graph needs far more than a chain, so give it a place for
  each time that a cell or node can be spawned. A flood fill of 2,000 by 2,000 should have
  4,000,000. Don't go by a trial, since one worker may crash where two finish.
- Once the backlog is full, the stack is tested to hold 250,000 generations of a task of up to 32
  bytes. It may run out soon after that, or sooner with larger data. A chain does best if each link
  spawns the next one last.

## Keeping it fast

- **Start one worker for each core, and no more.** Every batch wakes every worker, so on four cores
  a short batch takes over 100 times as long with 256 workers as with 4.
- **Give each task or piece a microsecond of work or more.** A task that goes through a deque costs
  about 50 ns, and a batch or a sweep up to about 10 microseconds.
- **Split a range in halves, and not into a chain,** so that one theft moves a lot of the work.
- **Make the backlog at least as long as a batch's list of tasks.** What doesn't fit stays with the
  calling thread, where one long task holds it up.
- **Leave dozens of pieces for each worker,** since a piece is never shared. The picked size
  usually serves. But give a size such as 1,000 if you often sweep some thousands of very cheap
  items, and a small one if a few neighbors among very many items have most of the work. Never work
  the size out from the number of workers, since another size may give another total.
- **Under a deadline, test `tasks.is_canceled()` between batches,** and return what you have. After
  a deadline or a cancel, the batch that's under way still finishes, but the other threads then stop
  for good. Later batches and sweeps run on the calling thread alone, and no report says so.

## The demo and the benchmarks

The demo collides two galaxies, in which a star in a core takes about 30 times the work of a
straggler. It draws the stars, and prints how each step's tasks were shared out.

    stet build demo/main.stet -o tmp/galaxies
    tmp/galaxies                 # 50,000 stars and 12 steps, in well under a second
    tmp/galaxies --verify        # also runs it on one thread, and compares every force
    tmp/galaxies --energy        # adds each step's kinetic energy, which --verify also compares
    tmp/galaxies --steps 200     # long enough to see the collision pull out tails

Its forces are the same on every run, because each task stores its results in a place of its own.
Do that too, or use a sweep, since floats that are added up as tasks finish depend on the order.

To time the scheduler itself, build bench/main.stet for batches or bench/sweep.stet for sweeps, and
run it with `--help`.

## What is proved and what is only tested

**The scheduler's parts are proved, and the whole is only tested.** The proofs cover calls that
return, and so not a panic or running out of stack.

These things are proved:

- No operation on a deque or the backlog loses or repeats a task. A deque never holds more than its
  capacity, and a thief takes the older half of it.
- A worker hands out each of a batch's first tasks once, and only leaves the batch when it has found
  no task anywhere. That it runs or stores a spawned task just once is only proved for a task with
  no children of its own.
- In models with any number of workers, a batch only finishes when all of its tasks have, and no
  resting worker misses new work. That the models match the workers' code is only checked by
  reading, and they assume that waking the threads reaches them all.
- Each of a sweep's items is in just one piece, and dealing or stealing loses and repeats no piece.
  To total a piece, a worker works out each item once, and combines the shares from left to right.
  The check of a sweep's arguments refuses just the three cases above, and a picked size never makes
  more than 10,000 pieces.

The compiler also checks that there are no data races, and that no thread holds two of the
scheduler's locks at once.

These things are only tested, on simulated interleavings or on real pools of up to 256 threads:

- In a whole pool, every task runs exactly once, and a batch returns when it's done and no sooner,
  even after a deadline. Idle workers sleep, and a long task or item doesn't hold up the others.
- A whole sweep gives the right total and results, and the same ones on every pool.
- Nothing is allocated after startup. The test only sees a sample of the small blocks, so it could
  miss a rare one.
- The limits on the stack hold, for the jobs that were tried.
- The demo's forces match a single thread's, bit for bit.

`stet prove --list-claims` lists every claim, and `stet test --scripts` runs every test.
