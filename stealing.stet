// Spreads very uneven tasks across threads.
//
// Each worker thread owns a deque of a fixed capacity, behind a lock. An idle worker steals half of
// another's waiting tasks, and a task that finds its deque full runs on the spot. A Job says how to
// run a task, a Driver says which batches to run, and `with_pool` keeps the threads for them.
//
// `with_sweeping_pool` can also sweep a range of items, for their results and a repeatable total.
// `auto_sweep` and `auto_sweep_into` pick the size of its pieces.

pub module

import cores
import tasks
import ./scheduler/backlog { Backlog, LockedBacklog }
import ./scheduler/bell { Bell }
import ./scheduler/board { Board, LockedBoard }
import ./scheduler/deques { Deques, LockedDeque }
import ./scheduler/job
import ./scheduler/ledger { Ledger, LockedLedger }
import ./scheduler/pieces
import ./scheduler/places { LockedPlaces, Places }
import ./scheduler/ring
import ./scheduler/stretches { LockedStretch, Stretches }
import ./scheduler/sweeper { Sweeper }
import ./scheduler/sweeping { Desk, LeaderSlot, SweepingWorker }
import ./scheduler/worker { Tuning, Worker }

// Tasks only move by way of the functions whose claims account for them.
claim never uses Deques.push except [Worker.offer]
claim never uses Deques.deal except [Worker.deal]
claim never uses Deques.pop except [Worker.pop]
claim never uses Deques.pop_oldest except [Worker.pop]
claim never uses Deques.steal_half except [Worker.steal]
claim never uses Deques.unload except [Worker.steal, Worker.draw]
claim never uses Worker.steal except [Worker.find_task]
claim never uses Worker.draw except [Worker.find_task]
claim never uses Backlog.stock except [Worker.stock, Worker.shelve]
claim never uses Backlog.draw except [Worker.draw]

// The same goes for a sweep's pieces.
claim never uses Stretches.assign except [Sweeper.deal, Sweeper.steal]
claim never uses Stretches.pop except [Sweeper.pop]
claim never uses Stretches.steal_half except [Sweeper.steal]

pub trait Job = job.Job
pub trait SweepJob = job.SweepJob
pub type Report = board.Report
pub type Swept<Share: Plain> = sweeping.Swept<Share>
pub type Refusal = pieces.Refusal
pub type Capacity = ring.Capacity

// `cores.each` starts at most 256 threads.
pub type WorkerCount = Int where 1 <= it <= 256

pub data Options {
  workers: WorkerCount,      // This includes the caller's thread.
  capacity: Capacity = 256,  // The most tasks that can wait in each worker's deque.

  // The most tasks that can wait outside the deques. Its room is reserved at startup, and only
  // becomes resident memory when it's used. With a place for each of a batch's tasks, it never
  // fills. A job then has enough stack, if its task is at most 40,000 bytes and its local data at
  // most 100,000. README.md says what to do beyond that. The default is too small for a job that
  // spreads through a large grid or graph, so give that a place for each cell or node.
  backlog: Size = 65_536,
}

// The code that runs while a pool's threads are up, such as a simulation's loop over its steps.
pub trait Driver {
  type Job: Job
  type Result: Copy + Owned

  // `run_batch(job, tasks)` runs the tasks and all of their children, and returns when they've
  // finished. The calling thread works on them too. A driver can't fail, so it returns any error as
  // part of its result.
  concurrent drive(
    self,
    run_batch: fn(Frozen<Self.Job>, [TaskOf<Self.Job>]) -> Report,
  ) -> Self.Result
}

pub type TaskOf<J: Job> = J.Task

// Starts a pool, runs `driver` on the calling thread, stops the pool and returns the driver's
// result. All of the scheduler's memory is allocated before the driver begins.
//
// Only main's own task can call this, as with `cores.each`. So a task or a driver can't.
pub fn with_pool<D: Driver>(options: Options, driver: D) -> D.Result uses tasks {
  with_tuned_pool(options, Tuning {}, driver)
}

fn with_tuned_pool<D: Driver>(options: Options, tuning: Tuning, driver: D) -> D.Result {
  common = Common<D.Job>.new(options)
  with Deques = take common.deques, Backlog = take common.backlog, Board = take common.board {
    run_threads(
      options.workers,
      index => Worker<D.Job>.new(index, options.workers, options.capacity, tuning, common.bell),
      (take worker) => worker.help(),
      (take worker) => {
        outcome = driver.drive((job, roots) => worker.lead(job, roots))
        worker.dismiss_helpers()
        outcome
      },
    )
  }
}

// A driver that can run sweeps as well as ordinary batches, in any order. Each call returns when
// its batch has finished.
pub trait SweepDriver {
  type Job: SweepJob
  type Result: Copy + Owned

  concurrent drive(
    self,
    run_batch: RunBatch<Self.Job>,
    sweep: Sweep<Self.Job>,
    sweep_into: SweepInto<Self.Job>,
  ) -> Self.Result
}

// This is the same as a Driver's `run_batch`.
pub type RunBatch<J: Job> = fn(job: Frozen<J>, tasks: [J.Task]) -> Report

// Works out the items from 0 to `count - 1`, in pieces, and returns the total of their shares.
//
// Within a piece, shares are combined from left to right. A run of pieces is cut in two, with half
// of them, rounded down, in the earlier part, and the parts' totals are combined in order.
pub type Sweep<J: SweepJob> =
  fn(job: Frozen<J>, count: Int, piece_size: Int) -> Swept<J.Share> fails Refusal

// The same, but it also puts each item's result in its place in `results`, whose length has to be
// `count`. The list is neither copied nor resized.
pub type SweepInto<J: SweepJob> = fn(
  job: Frozen<J>,
  count: Int,
  piece_size: Int,
  edit results: List<J.Result>,
) -> Swept<J.Share> fails Refusal

// Calls the driver's `sweep` with the smallest piece size that makes no more than 10,000 pieces.
// That depends only on the count, so the total is still the same on any pool.
pub fn auto_sweep<J: SweepJob>(sweep: Sweep<J>, job: Frozen<J>, count: Int) -> Swept<J.Share>
    fails Refusal {
  sweep(job, count, pieces.pick_size(count))
}

// The same for the driver's `sweep_into`.
pub fn auto_sweep_into<J: SweepJob>(
  sweep_into: SweepInto<J>,
  job: Frozen<J>,
  count: Int,
  edit results: List<J.Result>,
) -> Swept<J.Share> fails Refusal {
  sweep_into(job, count, pieces.pick_size(count), edit results)
}

// A picked size is never refused, leaves no pool short of pieces, and never makes too many.
claim every count: pieces.Count, workers: WorkerCount {
  made = pieces.Plan.new(count, pieces.pick_size(count)).pieces().size()
  (made >= 16 * workers or made == count) and made <= 10_000
}

type ResultOf<J: SweepJob> = J.Result
type ShareOf<J: SweepJob> = J.Share

// This is `with_pool` for a driver that sweeps.
pub fn with_sweeping_pool<D: SweepDriver>(options: Options, driver: D) -> D.Result uses tasks {
  common = Common<D.Job>.new(options)
  with Deques = take common.deques,
      Backlog = take common.backlog,
      Board = take common.board,
      Stretches = List.filled_by(options.workers, _ => LockedStretch.new()),
      Ledger = LockedLedger<ShareOf<D.Job>>.new(options.workers),
      Places = LockedPlaces<ResultOf<D.Job>>.new() {
    run_threads(
      options.workers,
      index => SweepingWorker<D.Job>.new(index, options.workers, options.capacity, common.bell),
      (take helper) => helper.help(),
      (take leader) => with Desk = LeaderSlot<D.Job> { leader } {
        outcome = driver.drive(sweeping.run_batch, sweeping.sweep, sweeping.sweep_into)
        sweeping.dismiss_helpers<D.Job>()
        outcome
      },
    )
  }
}

// What the threads share in either kind of pool. Each kind has to provide these itself, since a
// `with` in a helper wouldn't reach the closures that it was passed.
type Common<J: Job> {
  bell: Bell,
  deques: List<LockedDeque<J.Task>>,
  backlog: LockedBacklog<J.Task>,
  board: LockedBoard<J>,
}

fn Common.new(options: Options) -> Common<J> {
  Common {
    bell: Bell.new(),
    deques: List.filled_by(options.workers, _ => LockedDeque<J.Task>.new(options.capacity)),
    backlog: LockedBacklog<J.Task>.new(options.backlog),
    board: LockedBoard<J>.new(),
  }
}

// Sets up each thread, and has all but the first help. That one leads, once they're all ready.
fn run_threads<State: Owned, Result: Copy + Owned>(
  count: WorkerCount,
  set_up: concurrent fn(Int) -> State,
  help: concurrent fn(take State),
  lead: concurrent fn(take State) -> Result,
) -> Result {
  all_ready = tasks.Notify.new()
  with Startup = Countdown { unready: count }, Outcome = Slot<Result> {} {
    cores.each(count, index => {
      state = set_up(index)
      if Startup.report_ready() { all_ready.wake_all() }
      if index > 0 { return help(state) }

      // A thread allocates as it starts. A cancel ends this wait, and the driver still runs.
      _ = all_ready.wait_until(forever, () => Startup.is_over())
      Outcome<Result>.put(lead(state))
    })

    Outcome<Result>.remove() else panic("the driver's thread ended without a result")
  }
}

// Counts the workers whose threads are still setting up.
locked port Startup = Countdown { report_ready, is_over }

type Countdown { unready: Size }

// Returns true for the last worker.
fn Countdown.report_ready(edit self) -> Bool {
  @unready -= 1
  @is_over()
}

fn Countdown.is_over(self) -> Bool { @unready == 0 }

// Carries the driver's result out of its thread's closure, which can't change what it captures.
port Outcome<T: Copy + Owned> {
  put(take value: T)
  remove() -> T?
}

locked type Slot<T: Copy + Owned> { value: T? = none }

Slot<T> is Outcome<T> {
  fn put(edit self, take value: T) { @value = value }
  fn remove(edit self) -> T? { @value.take() }
}
