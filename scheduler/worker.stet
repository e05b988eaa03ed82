// One thread's part in a pool. Worker 0 leads each batch, and the others help with it.

import random
import tasks
import ./board { Board, Report }
import ./deques { Deques, Stored }
import ./job { Job }
import ./ring { Capacity, Ring }

pub type Worker<J: Job> {
  index: Int,
  pool_size: Int,
  loot: Ring<J.Task>,
  victims: random.Rng,
  bell: tasks.Notify,  // Resting workers wait on this for the board's news to change.
  report: Report = Report {},
} where 0 <= index < pool_size

pub fn Worker.new(index: Int, pool_size: Int, capacity: Capacity, bell: tasks.Notify) -> Worker<J> {
  loot = Ring<J.Task>.new(capacity.ceil_div(2))
  Worker { index, pool_size, loot, victims: random.new(index), bell }
}

// Runs a batch, and returns once all of its tasks and their children have finished.
pub fn Worker.lead(edit self, job: Frozen<J>, roots: [J.Task]) -> Report {
  Board<J>.open(job)
  var seen = Board<J>.news()
  @bell.wake_all()
  for task in roots { @spawn(job.value, task) }
  @run_all_in_reach(job.value)
  @leave()

  loop {
    // A cancel ends the rest at once, but mustn't end the batch, so a canceled leader spins.
    if not @rest(seen) {
      while Board<J>.news() == seen {}
    }

    seen = Board<J>.news()
    if not @join_and_work() { return Board<J>.report() }
    @leave()
  }
}

// Tells the helpers that there will be no more batches.
pub fn Worker.dismiss_helpers(self) {
  Board<J>.close()
  @bell.wake_all()
}

// Helps with each batch, until the pool is closed or the thread is canceled. It has no tasks when
// it rests, so it can stop there without losing any.
pub fn Worker.help(edit self) {
  while Board<J>.news() is some(seen) {
    if @join_and_work() { @leave() }
    if not @rest(seen) { return }
  }
}

// Returns false if no batch is under way. This is apart from `leave` so that the worker has let go
// of the job by the time that the batch finishes, and the driver can edit it without a copy.
fn Worker.join_and_work(edit self) -> Bool {
  job = Board<J>.join() else return false
  @run_all_in_reach(job.value)
  true
}

fn Worker.leave(edit self) {
  has_finished = Board<J>.leave(replace(edit @report, Report {}))
  if has_finished { @bell.wake_all() }
}

// Sleeps until the news differs from `seen`. Returns false if it's canceled first.
fn Worker.rest(self, seen: u64?) -> Bool {
  @bell.wait_until(forever, () => Board<J>.news() != seen)
}

// Runs tasks until this worker's deque is empty and it has found every other one empty too.
fn Worker.run_all_in_reach(edit self, job: J) {
  loop {
    if Deques<J.Task>.pop(@index) is some(task) {
      @report.popped += 1
      @run(job, task)
    } else {
      task = @steal() else return
      @report.stolen += 1
      @run(job, task)
    }
  }
}

fn Worker.run(edit self, job: J, task: J.Task) {
  // allow(may-not-terminate): this nests no deeper than the job's own generations of tasks.
  job.run(@index, task, child => @spawn(job, child))
}

fn Worker.spawn(edit self, job: J, task: J.Task) {
  if Deques<J.Task>.push(@index, task) is some(stored) {
    @wake_thieves(stored)
  } else {
    @report.run_inline += 1
    @run(job, task)
  }
}

// Tries each other worker once, from a random start so that thieves spread out. It returns one task
// of the loot and puts the rest in its own deque, which has to be empty. If it put them all there,
// thieves could pass a task back and forth without anyone running it.
fn Worker.steal(edit self) -> J.Task? {
  start = @victims.below(@pool_size)
  for offset in 0..@pool_size {
    victim = (start + offset) % @pool_size
    if victim == @index { continue }
    Deques<J.Task>.steal_half(victim, edit @loot)
    task = @loot.pop() else continue
    if @loot.size > 0 {
      @report.moved += @loot.size
      @wake_thieves(Deques<J.Task>.unload(@index, edit @loot))
    }

    return task
  }

  none
}

fn Worker.wake_thieves(self, stored: Stored) {
  if stored is :awaited {
    Board<J>.announce_tasks()
    @bell.wake_all()
  }
}
