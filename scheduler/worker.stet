// One thread's part in a pool. Worker 0 leads each batch, and the others help with it.

import random
import tasks
import ./backlog { Backlog }
import ./board { Board, Report }
import ./deques { Deques, Stored }
import ./job { Job }
import ./ring { Capacity, Ring }
import ./signals { Signal }

pub type Worker<J: Job> {
  index: Int,
  pool_size: Int,
  capacity: Capacity,
  loot: Ring<J.Task>,
  victims: random.Rng,
  bell: tasks.Notify,  // Resting workers wait on this for a signal.
  report: Report = Report {},
  drained_stock: Int = 0,  // the count of `Signal.stock` when this worker found the backlog empty
} where 0 <= index < pool_size

pub fn Worker.new(index: Int, pool_size: Int, capacity: Capacity, bell: tasks.Notify) -> Worker<J> {
  loot = Ring<J.Task>.new(capacity.ceil_div(2))
  Worker { index, pool_size, capacity, loot, victims: random.new(index), bell }
}

// Runs a batch, and returns once all of its tasks and their children have finished.
pub fn Worker.lead(edit self, job: Frozen<J>, roots: [J.Task]) -> Report {
  dealt = @deal(roots)
  Board<J>.open(job)
  @announce(:news)
  var seen = news_for_leader()
  @hand_out(job.value, roots[dealt..])
  @run_all_in_reach(job.value)

  loop {
    if Board<J>.leave(@take_report()) is some(report) { return report }

    // A cancel ends the rest at once, but mustn't end the batch, so a canceled leader spins.
    if not @rest_until(() => news_for_leader() != seen) {
      while news_for_leader() == seen {}
    }

    seen = news_for_leader()
    match Board<J>.join() {
      :joined(_) => @run_all_in_reach(job.value)
      :finished(report) => return report
      :closed => panic("the pool closed during a batch")
    }
  }
}

// Gives each deque an equal run of the roots, so that the workers needn't begin by stealing.
// Returns how many of them fitted.
fn Worker.deal(self, roots: [J.Task]) -> Size {
  share = roots.size.ceil_div(@pool_size)
  var dealt: Size = 0
  for owner in 0..@pool_size {
    if dealt == roots.size { break }
    dealt += Deques<J.Task>.deal(owner, roots[dealt..].first_items(share))
  }

  dealt
}

// Puts the roots that weren't dealt in the backlog. While that's full, the leader spawns them
// itself.
fn Worker.hand_out(edit self, job: J, roots: [J.Task]) {
  var done: Size = 0
  while done < roots.size {
    done += @stock(roots[done..])
    own = roots[done..].first_items(@capacity)
    for task in own { @spawn(job, task) }
    done += own.size
  }
}

// Adds tasks to the backlog, and returns how many of them fitted.
fn Worker.stock(self, tasks: [J.Task]) -> Size {
  count = Backlog<J.Task>.stock(tasks)
  if count > 0 {
    Signal.stock.raise()
    @announce(:news)
  }

  count
}

fn news_for_leader() -> Int { Signal.news.count() +% Signal.finish.count() }

// Tells the helpers that there will be no more batches.
pub fn Worker.dismiss_helpers(self) {
  Board<J>.close()
  @announce(:news)
}

// Helps with each batch, until the pool is closed or the thread is canceled. It has no tasks when
// it rests, so it can stop there without losing any.
pub fn Worker.help(edit self) {
  loop {
    // This is read before looking for tasks, so that none that come afterward are missed.
    seen = Signal.news.count()

    // The worker lets go of the job before it leaves, so that the driver can then edit the job
    // without a copy.
    has_joined = match Board<J>.join() {
      :joined(job) => {
        @run_all_in_reach(job.value)
        true
      }
      :finished(_) => false
      :closed => return
    }

    if has_joined and Board<J>.leave(@take_report()) is not none { @announce(:finish) }
    if not @rest_until(() => Signal.news.count() != seen) { return }
  }
}

fn Worker.take_report(edit self) -> Report { replace(edit @report, Report {}) }

fn Worker.announce(self, signal: Signal) {
  signal.raise()
  @bell.wake_all()
}

// Returns false if the thread is canceled first.
fn Worker.rest_until(self, has_news: nonblocking fn() -> Bool) -> Bool {
  @bell.wait_until(forever, has_news)
}

// Runs tasks until this worker's deque is empty and it has found the backlog and every other deque
// empty too.
fn Worker.run_all_in_reach(edit self, job: J) {
  loop {
    if Deques<J.Task>.pop(@index) is some(task) {
      @report.popped += 1
      @run(job, task)
    } else if not @draw() {
      task = @steal() else return
      @report.stolen += 1
      @run(job, task)
    }
  }
}

fn Worker.run(edit self, job: J, task: J.Task) {
  // allow(may-not-terminate): this nests no deeper than the job's own generations of tasks.
  job.run(@index, task, child => @spawn(job, child))
}

fn Worker.spawn(edit self, job: J, task: J.Task) {
  if Deques<J.Task>.push(@index, task) is some(stored) {
    @wake_thieves(stored)
  } else {
    @report.run_inline += 1
    @run(job, task)
  }
}

// Refills this worker's empty deque from the backlog. Returns false if that's empty too.
fn Worker.draw(edit self) -> Bool {
  stock = Signal.stock.count()
  if stock == @drained_stock { return false }
  Backlog<J.Task>.draw(edit @loot)
  if @loot.size == 0 {
    @drained_stock = stock
    return false
  }

  @wake_thieves(Deques<J.Task>.unload(@index, edit @loot))
  true
}

// Tries each other worker once, from a random start so that thieves spread out. It returns one task
// of the loot and puts the rest in its own deque, which has to be empty. If it put them all there,
// thieves could pass a task back and forth without anyone running it.
fn Worker.steal(edit self) -> J.Task? {
  start = @victims.below(@pool_size)
  for offset in 0..@pool_size {
    victim = (start + offset) % @pool_size
    if victim == @index { continue }
    Deques<J.Task>.steal_half(victim, edit @loot)
    task = @loot.pop() else continue
    if @loot.size > 0 {
      @report.moved += @loot.size
      @wake_thieves(Deques<J.Task>.unload(@index, edit @loot))
    }

    return task
  }

  none
}

fn Worker.wake_thieves(self, stored: Stored) {
  if stored is :awaited { @announce(:news) }
}
