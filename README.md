# stealing

A work-stealing scheduler for jobs in which some pieces cost far more than others, with a demo that
collides two galaxies.

Each worker thread owns a deque of a fixed capacity, behind a lock. An idle worker goes through the
others from a random start, and steals the older half of the first tasks that it finds. If there are
none, it sleeps until there are. A task that finds its deque full runs on the spot.

- **A batch's first tasks are dealt evenly among the deques.** The rest wait in a backlog, as far
  as they fit. A worker draws on that before it steals, so one long task doesn't hold up a list.
- **A worker runs its newest task first, until it has run 1,024 without a rest.** Then it takes its
  oldest, which fills its deque if the tasks form a large tree. Nearly all of the rest then run on
  the spot, with no lock, while the thieves still have a full deque to steal from.
- **Once 150 generations have run on the spot, the next goes to the backlog,** if that has room.
  So a long chain doesn't use up the stack. That's all that a pool of one worker uses it for.
- **A [sweep](#sweeping-a-range-of-items) works out a range of items,** for their results and a
  total that's the same on every run.

## The demo

    stet build demo/main.stet -o tmp/galaxies
    tmp/galaxies                 # 50,000 stars and 12 steps, on every core
    tmp/galaxies --verify        # also runs it on one thread, and compares every force
    tmp/galaxies --energy        # adds each step's kinetic energy, which --verify also compares
    tmp/galaxies --steps 200     # long enough to see the collision pull out tails
    tmp/galaxies --capacity 2    # makes most of the tasks run on the spot

It draws the stars in the terminal, and prints how each step's force tasks were shared out. The
forces come from a Barnes-Hut tree, in which a straggler adds up about 50 pulls and a star in a core
about 1,500. On a four-core Xeon, the 12 steps take:

| Threads | Time | Busy during the force batches | Busy overall |
|-|-|-|-|
| 1 | 0.45 s | 98% | 93% |
| 2 | 0.24 s | 97% | 90% |
| 4 | 0.12 s | 96% | 86% |

The rest goes to sorting the stars, which one thread does, and to building the tree, which they
share. A run of 120 steps takes 1.4 s and 6 MB.

## The benchmark

    stet build bench/main.stet -o tmp/bench
    tmp/bench tree

| Job | What it is | On the same four cores |
|-|-|-|
| `tree` | One batch that grows into a lopsided tree of 100 million tasks, each 27 ns of hashing if run alone | 0.39 s, 1.7 MB |
| `batches` | 50,000 batches in a row, each of 100 tasks of a microsecond | 1.66 s, 1.7 MB |
| `flat` | Five lists of 20,000 tasks, most near 50 microseconds and a few over 100 ms | 3.77 s, 2.4 MB |

## Using the package

    stet add PATH/TO/THIS/FOLDER local/stealing

Then write `trusted` at the end of its line in your package.stet, since only a trusted package may
start threads. This program is examples/primes.stet, and prints `9592 primes`.

```stet
// Counts primes. Most numbers are ruled out at once, but a large prime takes many divisions.

import cores
import local/stealing { Driver, Job, Options, Report }

// Tasks hand over their results through a locked port.
locked port Found = Tally { add, total }

type Tally { count: Int = 0 }
fn Tally.add(edit self, count: Int) { @count += count }
fn Tally.total(self) -> Int { @count }

// A task is any plain value, and a job holds what all of a batch's tasks read.
data Range { start: Int, end: Int }
type Search { grain: Int }

Search is Job {
  Task = Range

  fn run(self, _worker: Int, range: Range, spawn: fn(Range)) {
    if range.end - range.start > @grain {
      middle = (range.start + range.end) / 2
      spawn(Range { start: range.start, end: middle })
      spawn(Range { start: middle, end: range.end })
    } else {
      var count = 0
      for n in range.start..range.end { count += Int(is_prime(n)) }
      Found.add(count)
    }
  }
}

fn is_prime(n: Int) -> Bool {
  for divisor in 2..=n.isqrt() {
    if n % divisor == 0 { return false }
  }

  n >= 2
}

// A driver runs as many batches as it likes, on the same threads.
type CountPrimes { below: Int }

CountPrimes is Driver {
  Job = Search
  Result = Int

  fn drive(self, run_batch: fn(Frozen<Search>, [Range]) -> Report) -> Int {
    _ = run_batch(Frozen.of(Search { grain: 1000 }), [Range { start: 0, end: @below }])
    Found.total()
  }
}

fn main() {
  with Found = Tally {} {
    count = stealing.with_pool(Options { workers: cores.count() }, CountPrimes { below: 100_000 })
    Console.print("{count} primes")
  }
}
```

| Name | What it is |
|-|-|
| `with_pool(options, driver)` | Starts the threads, runs the driver, stops the threads and returns the driver's result. Call it from main's own task. |
| `Options` | The number of `workers`, from 1 to 256 with the caller's thread; each deque's `capacity`, 256 by default; and the `backlog`, which is the most tasks that can wait outside the deques. That's 65,536 by default, and may be 0. |
| `Driver` | Your loop over batches. `run_batch(job, tasks)` returns when the tasks and all of their children have finished. To change a job's data between batches, use its `edit_value`, as demo/simulation.stet does. |
| `Job` | The data that a batch's tasks read, and the code that runs one. For several kinds of task, make `Task` a variant. |
| `Report` | How many of a batch's tasks were popped, stolen and run inline. |

- **Give each task a microsecond of work or more,** unless a batch is a tree of many thousands. A
  task costs about 50 ns if it goes through a deque, and a few if it runs on the spot.
- **Start one worker for each core, which is `cores.count()`, and no more.** With four workers on
  four cores, a batch costs about 6 microseconds more than its tasks do. Every batch wakes every
  worker, so spare ones make that far worse. On those cores, a batch of 100 tasks of a microsecond
  takes about 40 microseconds with 4 workers, 600 with 64, and nearly 5,000 with 256.
- **For the same result on every run,** use a sweep, or have each task store its result in a place
  of its own, as the demo does. Floats that are added up as tasks finish depend on the order.
- **Split a range in halves, and not into a chain,** so that one theft moves a lot of the work.
- A task can't wait or fail, and a driver can't fail, so report errors as values. A panic ends the
  program.

### After a deadline or a cancel

The batch or sweep that's under way still finishes. But each of the other threads stops once it's
idle, so **later batches and sweeps run on the calling thread alone.** Their answers are the same,
but in a pool of four they take about four times as long. The threads don't come back, and no
report or failure says that they've gone. So if a pool runs under a deadline, such as that of
`tasks.limit_waits`, have the driver test for it between batches, and return what it has:

```stet
for _ in 0..@steps {
  if tasks.is_canceled() { break }
  _ = run_batch(job, roots)
}
```

### How large a job's data can be

**Keep a task within 40,000 bytes, and a job's local data within 100,000.** While the backlog has
room, such a job never runs out of stack in an ordinary build, whatever its shape, the capacity or
the number of workers. Local data is the variables of `run` and of whatever it calls, added up. An
Int is 8 bytes. A List or a Box counts as a few words, whatever it holds, and the job's own fields
don't count.

However large the backlog is, 151 tasks can be on a thread's stack at once, so a larger job may stop
with `Depth`. Nothing checks the limits, and a short trial may pass. Beyond them:
- Keep a task's data in the job, and put its index in the task.
- Keep scratch space in a List or a Box.
- Or build with a larger stack than the default 64 MiB, in proportion. `--stack 268435456` is for
  four times these sizes.

A development build, such as `stet run` makes, may keep another copy of the task for each call of
`spawn` that's written in `run`. For that build, count those as local data.

### Choosing the backlog's size

The backlog never grows. Its room is reserved at startup, and only becomes resident memory when it's
used, so a generous size costs little. One that can't be reserved stops the program before the
driver begins. **With a place for each task of your largest batch, children included, it never
fills.** That's enough for any job within the [limits above](#how-large-a-jobs-data-can-be).

- **For a long list, make it at least as long as the list.** With two or more workers, every first
  task is then within every worker's reach, and none runs on the spot. What doesn't fit stays with
  the calling thread, where a long task holds it up.
- **For a long chain, make it large enough that it doesn't fill.** Most chains need far less than
  a place for each task, since only about one generation in 150 goes there. A chain of 400,000
  links and 105 million tasks is tested with a backlog of 2 million.
- **For a job that spreads through a grid or a graph, give it a place for every cell or node.** Such
  a job needs far more than a chain, since its tasks branch at every depth, and a large part of them
  can be waiting at once. So give a flood fill of 2,000 by 2,000 a backlog of 4,000,000. If a node
  can be spawned more than once, count each time. Don't go by a trial: with the default, a flood of
  1,400 by 1,400 may finish on two workers, and stops with `Depth` on one. On one worker, even a
  place for every 16 cells is too few for the larger grid.

Once the backlog is full, the stack may set the limit, and the program then stops with `Depth`. The
stack is tested to hold 250,000 generations of a task of up to 32 bytes, and may run out soon after
that, or sooner if a task or its locals are larger. A worker still tries to make room for a chain in
its deque, by running other waiting tasks, which works best if each link spawns the next one last.

## Sweeping a range of items

A sweep is a batch that works out the items from 0 up to a count. Each gives a result, which can go
to its place in a list, and a share of the total. You write no splitting and no locking. This
program is examples/springs.stet, and its first line is `0.8143241147434629` on any number of cores.

```stet
// Moves a million weights on springs, and prints their total energy after each step.

import cores
import local/stealing { Job, Options, RunBatch, Sweep, SweepDriver, SweepInto, SweepJob }

data Weight { position: F64, speed: F64 = 0.0 }
type Springs { weights: List<Weight> }

// The same job could run ordinary batches too. This one has no tasks.
Springs is Job {
  Task = ()

  fn run(self, _worker: Int, _task: (), _spawn: fn(())) {}
}

// An item's result is its weight after the step, and its share is that weight's energy.
Springs is SweepJob {
  Result = Weight
  Share = F64

  fn work_out(self, _worker: Int, item: Int) -> (Weight, F64) {
    speed = @weights[item].speed - 0.1 * @weights[item].position
    position = @weights[item].position + 0.1 * speed
    (Weight { position, speed }, (position * position + speed * speed) / 2.0)
  }

  fn combine(self, earlier: F64, later: F64) -> F64 { earlier + later }
}

type Simulation { count: Size, steps: Size }

Simulation is SweepDriver {
  Job = Springs
  Result = List<F64>

  fn drive(
    self,
    _run_batch: RunBatch<Springs>,
    _sweep: Sweep<Springs>,
    sweep_into: SweepInto<Springs>,
  ) -> List<F64> {
    weights = List.filled_by(@count, i => Weight { position: 1.0 / F64(i + 1) })
    var next = copy weights, job = Frozen.of(Springs { weights }), energies = List<F64>()
    for _ in 0..@steps {
      swept = sweep_into(job, @count, 1000, edit next) catch refusal { panic("{refusal}") }
      if swept.total is some(energy) { energies.push(energy) }

      // The results are the next step's data, and nothing is copied.
      job.edit_value(springs => swap(edit springs.weights, edit next))
    }

    energies
  }
}

fn main() {
  simulation = Simulation { count: 1_000_000, steps: 3 }
  energies = stealing.with_sweeping_pool(Options { workers: cores.count() }, simulation)
  for energy in energies { Console.print("{energy}") }
}
```

| Name | What it is |
|-|-|
| `with_sweeping_pool(options, driver)` | `with_pool` for a `SweepDriver`, which can mix sweeps and ordinary batches of one type of job, in any order. |
| `SweepJob` | A `Job` that also says how to work out an item, and how to combine two shares. `Result` and `Share` are plain types, or `()` if you have no use for one. A share can be up to 1 MB. |
| `sweep(job, count, piece_size)` | Returns when every item has been worked out, even after a deadline or a cancel, though later sweeps then [run on one thread](#after-a-deadline-or-a-cancel). The results are dropped. |
| `sweep_into(job, count, piece_size, edit results)` | The same, but each result goes to its item's place in the list, which is neither copied nor resized. |
| `auto_sweep`, `auto_sweep_into` | The same two, with the [piece size left out](#leaving-the-piece-size-out). |
| `Swept` | What they all return: the `total`, which is none if there are no items; the `report`, in which each piece is one task; and the `piece_size` that was used. |
| `Refusal` | What they all fail with, before any item runs: `negative_count`, `piece_size_under_one` or `list_of_another_length`. |

**The order of combining is fixed.** The items are cut into pieces in order, and the last may be
short. Within a piece, shares are combined from left to right. A run of several pieces is cut in
two, with half of them, rounded down, in the earlier part, and the parts' totals are combined with
the earlier on the left. So `combine` needn't be associative or commutative, and needs no zero. As
long as the job's answers don't depend on the worker or the time, the total and the results don't
either.

Each worker is dealt a stretch of the pieces, and an idle one steals the later half of what's
waiting in another's. A stretch is just two numbers, so `capacity` and `backlog` don't affect a
sweep, and nothing is sized by the count. At startup, each worker reserves room for 1,024 results,
which it stores with one lock, and for 189 shares. That only becomes resident memory when it's used.

**A share can be up to 1 MB, or 1,048,576 bytes,** in an ordinary build, with any count, piece size
and pool. On 256 workers that reserves 48 GB of address space, in blocks of 512 MB at most.

A thread's stack holds about a dozen shares and a few results, however long the sweep is, along with
your own locals. So a larger share, or a result of over 4 MB, may stop with `Depth`. For those,
build with a larger stack in proportion, such as `--stack 268435456` for a share of 4 MB.

### Leaving the piece size out

Pass the driver's `sweep_into` to `auto_sweep_into`, and the package picks the size. In the program
above, that's:

```stet
swept = stealing.auto_sweep_into(sweep_into, job, @count, edit next) catch refusal {
  panic("{refusal}")
}

Log.line("swept in pieces of {swept.piece_size}")
```

Without a list, it's `stealing.auto_sweep(sweep, job, count)`. Either runs just as if you had given
the size. A size of 0 doesn't mean "pick one", and is refused.

**The picked size is the count divided by 10,000, rounded up, and 1 if there are no items.** So up
to 10,000 items get a piece each. More are cut into over 5,000 pieces and at most 10,000, which is
at least 16 for each worker of even the largest pool. The rule ignores the number of workers, so
the total is still the same on every pool.

The package can't know what an item costs, so a size of your own does better in these cases:
- **Some thousands of very cheap items, swept very often.** On four cores, 10,000 take 130
  microseconds with the picked size of 1, and 25 in pieces of 1,000.
- **Far more than 10,000 items, where a few neighbors have most of the work.** Those may share a
  piece, and so a thread. Give a smaller size, such as 1.
- **A total that has to match one from a given size,** bit for bit. Keep giving that size.

### Choosing the piece size yourself

- **Never work it out from the number of workers or cores.** It decides the order of combining, so
  another size may give another total.
- **Give each piece a microsecond of work or more.** A piece costs 10 to 40 ns, and a sweep about 10
  microseconds with four workers on four cores. For items of a few nanoseconds, 1,000 is a good
  size.
- **Leave dozens of pieces for each worker, or more if the items are uneven.** A piece is never
  shared, so a long item holds up the rest of its own piece. With two or more workers it holds up
  nothing else, however many pieces there are. For costly items, 1 is fine.

To time the scheduler's own part, build bench/sweep.stet. On four cores, five million cheap items
take 55 ms in pieces of 1, and 8 ms in pieces of 1,000, or 9 ms with a list. The picked size, which
`--auto` asks for, is 500 and just as fast.

## How sure it is

**The scheduler's parts are proved, and the whole is only tested.** So it's tests that show that
every task runs exactly once, that a batch returns when it's done and no sooner, and that a sweep's
total and the demo's forces are the same on every pool. The proofs only cover calls that return, and
so not a panic or running out of stack.

Below, the *leader* is the calling thread, the *board* records which batch is under way and how many
workers are in it, and *loot* is what a thief has taken.

**Proved of each operation** on a deque, the backlog or the board:
- A deque never holds more than its capacity, and refuses a task only when it's full.
- A push, a deal, a pop from either end or a theft loses no task, repeats none, and keeps the rest
  in order. A thief gets the older half, rounded up.
- The backlog takes as many tasks as fit, and stocking it or drawing on it loses and repeats none.
- A thief that finds a deque empty marks it. Whoever next stores a task or loot there is told, so
  that it can wake the thief. A deal just clears the mark, since it's followed by waking everyone.
- A worker joins the job that was opened. A batch is declared finished exactly when the last worker
  leaves it, with the sum of their reports, and can't be joined until the next begins. Once the pool
  is closed and no batch is under way, anyone who asks to join is told so.

**Proved of each worker's code,** whatever the others do:
- Each of a batch's first tasks is dealt, put in the backlog or spawned, just once. With two or more
  workers, all that weren't dealt are offered to the backlog before the batch opens. Whatever a
  worker pops, draws or steals, it holds or puts in its own deque, and a thief counts what it moved.
- To run a task, it calls the job's `run` just once, with its own number.
- A task that it's handed to spawn goes to its deque. If that's full, the task either runs on the
  spot or goes to the backlog, just once. Short of the limit on nested generations, it runs on the
  spot. Past that limit, it only does so if the backlog has refused it too.
- It only takes tasks while it's in a batch. It only leaves when it has found its own deque, the
  backlog and every other deque empty, since it last stored a task.
- The leader only returns when the board says that the batch is finished, and with its report.
- It announces that it has opened a batch, finished one for the leader, stocked the backlog, stored
  tasks in a marked deque or closed the pool. Each announcement raises a counter. That it also wakes
  the resting threads is only tested.
- Before it rests, it reads those counters and then looks for work. It never rests inside a batch.
- It only takes its deque to be full if that refuses a task, or has refused one and no thief has
  signaled since. A thief that may have robbed a full deque always signals.

**Running and spawning are only proved for a task that has no children of its own.** That a child
which your job passes to `spawn` reaches the scheduler is only tested. So are counting the
generations, and making room in a deque while the backlog is full. The claims that run a task or
span a batch are in scheduler/conduct.stet, and use stand-in jobs.

**Proved of any number of workers that keep those rules,** however they interleave:
- When a batch finishes, no task is waiting, held by a worker or still running, and as many have
  ended as were given or spawned. So the next batch's first tasks have all of the backlog's room.
- No announcement is missed. If there's a task that a resting worker could take, a new batch or a
  closed pool, then that worker has an announcement waiting, or someone is about to make one. The
  same goes for a resting leader whose batch has finished.
- When a worker takes its deque to be full without the lock, it is, unless a thief has just made
  room and is about to signal.

These are the models in scheduler/models/. They use the real deques, backlog and board, but have
steps in place of the workers' code. That those steps match the rules above is only checked by
reading, as is that no other code changes what a worker remembers of its deque or the backlog. They
also assume that a counter only rises, and that an announcement wakes every resting thread.

**Proved of a sweep's parts,** each by itself:
- The check of a sweep's arguments refuses just a negative count, a piece size under 1 or a list of
  another length. Each item is in exactly one piece, and the earlier part of a run has half of its
  pieces, rounded down.
- For any count of items, the picked size is the smallest that makes at most 10,000 pieces, and is
  never under 1. On a pool of any size, it gives at least 16 pieces for each worker, or else a piece
  for each item. That a sweep uses and reports the given or picked size is only tested.
- The deal leaves out no piece and repeats none, and nor does a pop or a theft. A thief gets the
  later half, rounded up. It marks a stretch that it finds empty, and whoever next stores pieces
  there learns of that.
- A worker that looks for a piece only gives up once it has found every stretch empty. That each
  worker does look, and so shares in the sweep, is only tested.
- To total a piece, a worker works out each of its items just once, in order and with its own
  number, and combines their shares from left to right.
- It combines two parts' totals with the earlier on the left. If it has only one, that either waits
  or is answered with the one that was left at the same level and cut of the tree.
- Storing a run of results changes just their places, and not the list's length.

Those that call the job are in scheduler/sweep_conduct.stet, with a stand-in that may give any
answers. The models leave sweeps out, and putting these parts together is only tested. That includes
the walk over the pieces, the level and cut that it gives each part, and gathering their results.

**Checked by the compiler:** a task that a worker holds can't be copied or dropped without being
unwrapped on purpose, and tasks only move through the functions that have those claims. There are no
data races, and no thread holds two of the scheduler's locks at once. The deques' operations and
drawing on the backlog don't allocate.

**Checked at run time,** with a panic: a deque has room for its owner's loot, and for a task that it
has just given up, and a batch doesn't open while another is under way. In a sweep, a worker only
gets a stretch when it has none, a subtotal has room to wait, a walk finds each that it set aside,
and the end finds one total and no subtotal left over.

**Only tested:**
- The pool from end to end: that every task runs exactly once, that a batch returns only when it's
  done, and that it does return. The tests try simulated interleavings, and real pools of up to 256
  threads.
- A sweep from end to end: that its total and results are right and the same on every pool, that
  each item is worked out once before it returns, that a long item holds up no other piece, and that
  a deadline doesn't cut it short. Simulated interleavings are compared with a plain version, and
  test/large_sweeps.stet runs up to five million pieces on real threads. The tests also check its report,
  and that a refusal comes before any item. test/heap.sh checks that sweeps allocate nothing, and
  copy neither the job nor the list. Both kinds of size are tested, given and picked.
- Starting and stopping the pool, that idle workers sleep, an even deal, a cancel, the choice of the
  newest or the oldest task, and the counts of tasks popped, stolen and run inline.
- That the pool allocates nothing after startup. test/heap.sh counts the blocks in the heap's log
  after 60,000 batches and after none. That has every large block and a sample of the small ones, so
  it could miss a small allocation that's rare. It does the same for long chains and long lists in
  large backlogs. Other tests check that no thread is still setting up when the driver begins, and
  that a job can be edited between batches without a copy. That the backlog's unused room isn't
  resident was only measured by hand.
- How long a chain can be. Generated tests measure how deep any forest nests when the backlog has a
  place for each task, and mixes of chains when it's full. test/long.sh runs chains of a million
  links, and checks that one worker repeats its order. Walks of three million links run with the
  default backlog and with next to none. test/full_backlog.stet runs chains of 250,000 that stay on
  the stack, for seven jobs. Another job's frames may be larger.
- That a job within the limits on its data has enough stack. test/large_tasks.stet runs the chains
  of two large jobs, and 40 drawn batches of one that's at both limits. The frames are the
  compiler's, so the limits leave over half of the stack spare in an ordinary build.
- That a place for each cell is enough for a flood fill. test/flood.stet runs up to 2,000 by 2,000.
- That a sweep has enough stack for a share of 1 MB. test/shares.sh runs up to 10,000 pieces with
  large shares, on pools of up to 256, and a generated test runs a few from anywhere in a sweep of
  any length.
- That a long task doesn't hold up a list that fits the backlog, from end to end. That's simulated
  for short lists, and run on real threads for one of 400,000.
- The demo. Its forces are compared bit for bit with a plain tree and walk, and for accuracy with a
  direct sum. Its energy is compared with a plain sum. `--verify` compares both with a whole run on
  one thread, which has its own stars and tree. It's only proved that the tree's parts divide the
  stars without gaps or overlaps, and that storing a group's stars and forces changes just one
  group's places. That they're the right group's is only tested.
