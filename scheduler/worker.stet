// One thread's part in a pool. Worker 0 leads each batch, and the others help with it.

import random
import tasks
import ./backlog { Backlog }
import ./board { Board, Report }
import ./deques { Deques, Stored }
import ./job { Job }
import ./ring { Capacity, Ring }
import ./signals { Signal }

// Users get the defaults. Tests make these small, to reach the same code with a few tasks.
pub data Tuning {
  // A task that goes through a deque takes its lock twice, which can cost more than the task does.
  // So a worker that has popped this many turns to its oldest. That unfolds a tree across its
  // breadth until the deque is full, and from then on nearly all of the tasks run on the spot.
  pops_before_filling: Size = 1024,

  // A long chain of tasks would then use up the stack. So once they've nested this deep, those that
  // the deque refuses go to the backlog. That leaves each generation 430 KB of a 64 MiB stack, for
  // the job's locals and a few copies of its task. README.md's limits on those depend on this.
  //
  // Careful: how soon a flood fills the backlog swings widely with this. See test/flood.stet.
  nesting: Size = 150,

  // While the backlog is full, this many of a task's children get a turn at room in the deque.
  turns: Turns = 1025,
}

pub type Turns = Size where it >= 1

// A task that's run to make room is on top of a chain that it doesn't descend from. Without a limit
// to those, the stack could grow far deeper than the job has generations.
const most_runs_for_room = 8

// A task that's in a worker's hands. The compiler doesn't let one be copied or dropped, so it has
// to end up in `offer` or `shelve`, or be run, just once.
internal unique type Held<Task: Plain> { pub readonly task: Task } must finish

pub type Worker<J: Job> {
  pub readonly index: Int,
  pool_size: Int,
  capacity: Capacity,
  pub readonly tuning: Tuning,
  loot: Ring<J.Task>,
  victims: random.Rng,
  bell: tasks.Notify,  // Resting workers wait on this for a signal.
  report: Report = Report {},

  // Whether the deque has refused a task since the worker's last pop, and the count of
  // `Signal.room` at some moment before that.
  was_full: Bool = false,
  seen_room: Int = 0,

  // The count of `Signal.stock` just before the worker last found the backlog empty.
  drained_stock: Int = 0,

  rooms_being_made: Size = 0,  // the calls of `make_room` that are on the stack
} where 0 <= index < pool_size
  // No task is ever left among the loot, which has room for just half of a full deque.
  claim @loot.size == 0 and @loot.capacity() == @capacity - @capacity / 2

pub fn Worker.new(
  index: Int,
  pool_size: Int,
  capacity: Capacity,
  tuning: Tuning,
  bell: tasks.Notify,
) -> Worker<J> {
  // It begins as the models' workers do.
  claim not result.was_full and result.drained_stock == 0
  claim result.index == index and result.pool_size == pool_size and result.capacity == capacity

  loot = Ring<J.Task>.new(capacity.ceil_div(2))
  Worker { index, pool_size, capacity, tuning, loot, victims: random.new(index), bell }
}

// Runs a batch, and returns once all of its tasks and their children have finished. Each time that
// a worker joins a batch, it also calls `run_pieces`, to do all that it can of a sweep.
pub fn Worker.lead(
  edit self,
  job: Frozen<J>,
  roots: [J.Task],
  run_pieces: fn(J) -> Report = no_pieces,
) -> Report {
  // The backlog is stocked before the batch opens, or a helper's chain could take the roots' room.
  dealt = @deal(roots)
  stocked = @stock(roots[dealt..])
  Board<J>.open(job)
  @announce(:news)
  var seen = @count_news()
  @hand_out(job.value, roots[dealt + stocked..])

  loop {
    @report.add(run_pieces(job.value))
    @run_all_in_reach(job.value)
    if Board<J>.leave(@take_report()) is some(report) { return report }

    // A cancel ends the rest at once, but mustn't end the batch, so a canceled leader spins.
    if not @rest(seen) {
      while not @has_news(seen) {}
    }

    seen = @count_news()
    match Board<J>.join() {
      :joined(_) => {}
      :finished(report) => return report
      :closed => panic("the pool closed during a batch")
    }
  }
}

pub fn no_pieces<J: Job>(_job: J) -> Report { Report {} }

// Gives each deque an equal run of the roots, so that the workers needn't begin by stealing.
// Returns how many of them fitted.
fn Worker.deal(self, roots: [J.Task]) -> Size {
  // Each deque is offered the roots that come next after those that have been taken.
  claim result == count_dealt<J>() and result <= roots.size
  claim before Deques<J.Task>.deal(owner, share) {
    0 <= owner < @pool_size and is_run_of(share, roots, count_dealt<J>())
  }

  share = roots.size.ceil_div(@pool_size)
  var dealt: Size = 0
  for owner in 0..@pool_size {
    if dealt == roots.size { break }
    dealt += Deques<J.Task>.deal(owner, roots[dealt..].first_items(share))
  }

  dealt
}

// Puts the rest of a long list in the backlog. While that's full, the leader spawns them itself.
fn Worker.hand_out(edit self, job: J, roots: [J.Task]) {
  var done: Size = 0
  while done < roots.size {
    done += @stock(roots[done..])
    own = roots[done..].first_items(@capacity)
    for root in own { @spawn_root(job, root) }
    done += own.size
  }
}

internal fn Worker.spawn_root(edit self, job: J, root: J.Task) {
  @spawn(job, Held { task: root }, 0)
}

// Adds roots to the backlog, and returns how many of them fitted. A worker that's alone has nobody
// to share them with, and keeps the room for its chains.
fn Worker.stock(self, tasks: [J.Task]) -> Size {
  claim if @pool_size > 1 {
    Backlog<J.Task>.stock.calls.size == 1
      and last Backlog<J.Task>.stock returned count
      and count == result
  } else {
    Backlog<J.Task>.stock never called and result == 0
  }

  claim before Backlog<J.Task>.stock(given) { identical(given, tasks) }
  claim after Backlog<J.Task>.stock(_) returned count { count == 0 or Worker.announce_stock called }

  if @pool_size == 1 { return 0 }
  count = Backlog<J.Task>.stock(tasks)
  if count > 0 { @announce_stock() }
  count
}

fn Worker.announce_stock(self) {
  // A worker that it wakes has to see the new count, or it would skip the backlog.
  claim Worker<J>.announce(signal: :news) called
  claim before Worker.announce(_, _) { Signal.raise(:stock) returned _ }

  Signal.stock.raise()
  @announce(:news)
}

// Tells the helpers that there will be no more batches.
pub fn Worker.dismiss_helpers(self) {
  claim Board<J>.close called
  claim after Board<J>.close() returned _ { Worker<J>.announce(signal: :news) called }

  Board<J>.close()
  @announce(:news)
}

// Helps with each batch, until the pool is closed or the thread is canceled. It has no tasks when
// it rests, so it can stop there without losing any.
pub fn Worker.help(edit self, run_pieces: fn(J) -> Report = no_pieces) {
  loop {
    // This is read before looking for tasks, so that none that come afterward are missed.
    seen = @count_news()

    // The worker lets go of the job before it leaves, so that the driver can then edit the job
    // without a copy.
    has_joined = match Board<J>.join() {
      :joined(job) => {
        @report.add(run_pieces(job.value))
        @run_all_in_reach(job.value)
        true
      }
      :finished(_) => false
      :closed => return
    }

    if has_joined and Board<J>.leave(@take_report()) is not none { @announce(:finish) }
    if not @rest(seen) { return }
  }
}

fn Worker.take_report(edit self) -> Report {
  claim result == old @report and @report == Report {}

  replace(edit @report, Report {})
}

fn Worker.announce(self, signal: Signal) {
  claim Signal.raise(signal) called
  claim after Signal.raise(_) returned _ { Worker.ring_bell called }

  signal.raise()
  @ring_bell()
}

// A claim can't name `wake_all` itself.
fn Worker.ring_bell(self) { @bell.wake_all() }

// Only the leader needs to hear that a batch has finished.
fn Worker.count_news(self) -> Int {
  claim last Signal.count(:news) returned news
    and if @index == 0 {
      last Signal.count(:finish) returned finishes and result == news +% finishes
    } else {
      result == news
    }

  news = Signal.news.count()
  if @index == 0 { news +% Signal.finish.count() } else { news }
}

fn Worker.has_news(self, seen: Int) -> Bool {
  claim last Worker.count_news returned count and result == (count != seen)

  @count_news() != seen
}

// Waits for news, and returns false if the thread is canceled first.
fn Worker.rest(self, seen: Int) -> Bool {
  // A count that was taken any later could hide news that came during the search.
  claim Worker.has_news called
  claim before Worker<J>.has_news(_, given) { given == seen }

  @bell.wait_until(forever, () => @has_news(seen))
}

fn Worker.run_all_in_reach(edit self, job: J) {
  while take @find_task() is some(held) { @run_outermost(job, held) }
}

// This is `run` at a depth of 0. It calls the job itself so that it can be inlined, which saves a
// call for each task that has waited in a deque.
internal inline fn Worker.run_outermost(edit self, job: J, take held: Held<J.Task>) {
  Held { task } = take held
  job.run(@index, task, child => @spawn(job, Held { task: child }, 0))
}

inline fn Worker.find_task(edit self) -> Held<J.Task>? {
  // It only takes others' tasks when it has none of its own, so that its deque has room for them.
  claim before Worker.draw(_) { has_found_deque_empty<J>() }
  claim before Worker.steal(_) {
    has_found_deque_empty<J>() and last Worker.draw returned false
  }

  // It only gives up if it has found the backlog and the other deques empty too.
  claim if result is none {
    has_found_deque_empty<J>() and last Worker.draw returned false and Worker<J>.steal returned none
  }

  loop {
    if take @pop() is some(held) {
      @report.popped += 1
      return held
    }

    if not @draw() { break }
  }

  held = try @steal()
  @report.stolen += 1
  held
}

fn Worker.pop(edit self) -> Held<J.Task>? {
  claim Deques<J.Task>.pop.calls.size + Deques<J.Task>.pop_oldest.calls.size == 1
  claim every Deques<J.Task>.pop(owner) returned task { owner == @index and holds(result, task) }
  claim every Deques<J.Task>.pop_oldest(owner) returned task {
    owner == @index and holds(result, task)
  }

  claim not @was_full

  @was_full = false
  task = if @should_fill() { Deques<J.Task>.pop_oldest(@index) } else { Deques<J.Task>.pop(@index) }
  Held { task: try task }
}

// It only fills its deque on purpose while the backlog is empty, and so has room for a chain. A
// worker that's alone always takes its newest task, as does one that's making room.
fn Worker.should_fill(self) -> Bool {
  @report.popped >= @tuning.pops_before_filling
    and @pool_size > 1
    and @rooms_being_made == 0
    and @has_drained_backlog()
}

// `depth` is how many generations in a row have run on the spot, counting this task.
internal fn Worker.run(edit self, job: J, take held: Held<J.Task>, depth: Size) {
  Held { task } = take held

  // allow(may-not-terminate): the job's generations and `most_runs_for_room` limit the depth.
  job.run(@index, task, child => @spawn(job, Held { task: child }, depth))
}

// `depth` is the parent's.
//
// Careful: this is inlined wherever a job spawns, so what it needs is on the stack for every
// generation of a chain. That's why all but the simplest case is left to `place`.
internal inline fn Worker.spawn(edit self, job: J, take held: Held<J.Task>, depth: Size) {
  child = if depth < @tuning.nesting and @is_still_full() {
    held
  } else {
    // allow(may-not-terminate): as in `run`.
    @place(job, held, depth) else return
  }

  @report.run_inline += 1

  // allow(may-not-terminate): as in `run`.
  @run(job, child, depth + 1)
}

// Finds a child a place to wait, or runs it by `run_deep`, or else gives it back to be run. `depth`
// is the parent's.
fn Worker.place(edit self, job: J, take held: Held<J.Task>, depth: Size) -> Held<J.Task>? {
  refused = try @offer(held)
  if depth < @tuning.nesting { return refused }

  // Deep in a chain, any child may be the next link, so none of them runs on the spot while the
  // backlog has room.
  child = try @shelve(refused)
  if not @should_make_room(depth + 1) { return child }
  @report.run_inline += 1

  // allow(may-not-terminate): as in `run`.
  @run_deep(job, child, depth + 1)
  none
}

// `run_deep` takes about three times the stack that `run` does. So if a round of turns hasn't
// helped, the worker skips seven before it tries again.
inline fn Worker.should_make_room(self, depth: Size) -> Bool {
  (depth - @tuning.nesting - 1) / @tuning.turns % 8 == 0
}

// Runs a task, and makes room for one of its children.
//
// While the backlog is full, a chain only leaves the stack if its next link finds room in the
// deque, and nothing says which child that is. So each generation tries the next child in turn. If
// room were made for them all, the link would be run to make way for its younger siblings.
inline fn Worker.run_deep(edit self, job: J, take held: Held<J.Task>, depth: Size) {
  Held { task } = take held
  turns = @tuning.turns
  var spawned = 0

  // allow(may-not-terminate): as in `run`.
  job.run(@index, task, child => {
    if spawned % turns == depth % turns { @make_room(job) }
    spawned += 1
    @spawn(job, Held { task: child }, depth)
  })
}

// Puts a task in the deque, or gives it back if that's full.
inline fn Worker.offer(edit self, take held: Held<J.Task>) -> Held<J.Task>? {
  claim Deques<J.Task>.push.calls.size <= 1
  claim before Deques<J.Task>.push(owner, task) {
    owner == old @index and identical(task, held.task)
  }

  claim holds(result, if Deques<J.Task>.push returned some(_) { none } else { some(held.task) })

  // It only goes without the lock if it was refused before, and no thief has signaled since.
  claim Deques<J.Task>.push called
    or (old @was_full and last Signal.count(:room) returned count and count == old @seen_room)

  Held { task } = take held
  if not @is_still_full() and @push(task) { none } else { Held { task } }
}

// Only a theft can make room behind the worker's back, so it can tell without the lock.
inline fn Worker.is_still_full(self) -> Bool {
  claim if result {
    @was_full and last Signal.count(:room) returned count and count == @seen_room
  }

  @was_full and Signal.room.count() == @seen_room
}

// Returns false if the deque is full.
fn Worker.push(edit self, task: J.Task) -> Bool {
  claim after Deques<J.Task>.push(_, _) returned some(:awaited) { has_announced<J>() }

  // What it remembers is a refusal, and a count from before that.
  claim @was_full == Deques<J.Task>.push returned none
  claim @seen_room == old @seen_room
    or (last Signal.count(:room) returned count and count == @seen_room)
  claim before Signal.count(_) { Deques<J.Task>.push never called }

  if @was_full { @seen_room = Signal.room.count() }
  stored = Deques<J.Task>.push(@index, task)
  @was_full = stored is none
  if stored is some(how) { @wake_thieves(how) }
  not @was_full
}

// Moves a task to the backlog, or gives it back if that's full.
fn Worker.shelve(self, take held: Held<J.Task>) -> Held<J.Task>? {
  claim Backlog<J.Task>.stock.calls.size == 1
  claim before Backlog<J.Task>.stock(tasks) { identical(tasks, [held.task]) }
  claim after Backlog<J.Task>.stock(_) returned count { count == 0 or Worker.announce_stock called }
  claim holds(result, if Backlog<J.Task>.stock returned 0 { some(held.task) } else { none })

  Held { task } = take held
  if Backlog<J.Task>.stock([task]) == 0 { return Held { task } }
  @announce_stock()
  none
}

// If the deque is full, this moves its tasks to the backlog, so that a chain's next link can wait
// in the deque while the stack unwinds.
//
// If they don't fit, it runs them and their children, but only until the newer half has gone. Those
// are probably the chain's own side tasks, while the older ones may be other chains.
fn Worker.make_room(edit self, job: J) {
  // A thief may have made room already, and not signaled yet.
  @was_full = false
  if Deques<J.Task>.size(@index) < @capacity { return }

  kept = @count_tasks_to_keep()
  @rooms_being_made += 1
  while take @pop() is some(held) {
    refused = @shelve(held) else continue
    if Deques<J.Task>.size(@index) < kept {
      Held { .. } = take @offer(refused) else break
      panic("a deque had no room for the task that it had just given up")
    }

    @report.popped += 1

    // allow(may-not-terminate): only `most_runs_for_room` calls at a time get here.
    @run(job, refused, 0)
  }

  @rooms_being_made -= 1
}

// How many of a full deque's tasks `make_room` would leave waiting, rather than run them.
fn Worker.count_tasks_to_keep(self) -> Size {
  if @rooms_being_made == 0 { return (@capacity - 1) / 2 }

  // A task that's run for room may be a chain too. It only frees the newest place, which holds one
  // of its own descendants, so that the waiting chains don't pile up on the stack.
  if @rooms_being_made < most_runs_for_room { @capacity - 1 } else { @capacity }
}

fn Worker.has_drained_backlog(self) -> Bool { Signal.stock.count() == @drained_stock }

// Refills this worker's empty deque from the backlog. Returns false if that's empty too.
fn Worker.draw(edit self) -> Bool {
  // It only skips the backlog if nothing has been stocked since it last found that empty.
  claim Backlog<J.Task>.draw called
    or (last Signal.count(:stock) returned count and count == old @drained_stock)
  claim @drained_stock == old @drained_stock
    or (not result
      and Backlog<J.Task>.draw called
      and last Signal.count(:stock) returned count
      and count == @drained_stock)
  claim before Signal.count(signal) { signal == :stock and Backlog<J.Task>.draw never called }

  // Whatever it draws goes to its own deque.
  claim Backlog<J.Task>.draw.calls.size <= 1 and Deques<J.Task>.unload.calls.size == Int(result)
  claim every Backlog<J.Task>.draw(drawn) returned _ { result == (drawn.size > 0) }
  claim before Deques<J.Task>.unload(owner, loot) {
    owner == old @index and any Backlog<J.Task>.draw(drawn) returned _ { identical(drawn, loot) }
  }

  claim after Deques<J.Task>.unload(_, _) returned :awaited { has_announced<J>() }

  if @has_drained_backlog() { return false }
  stock = Signal.stock.count()
  Backlog<J.Task>.draw(edit @loot)
  if @loot.size == 0 {
    @drained_stock = stock
    return false
  }

  @wake_thieves(Deques<J.Task>.unload(@index, edit @loot))
  true
}

// Tries each other worker once, from a random start so that thieves spread out. It returns one task
// of the loot and puts the rest in its own deque, which has to be empty. If it put them all there,
// thieves could pass a task back and forth without anyone running it.
fn Worker.steal(edit self) -> Held<J.Task>? {
  // It only gives up once it has tried everyone.
  claim if result is none {
    every other in 0..@pool_size { other == @index or Deques<J.Task>.steal_half(other) called }
  }

  // It stops at the first theft that gets anything. It keeps the newest task, and the rest are
  // moved.
  claim before Deques<J.Task>.steal_half(victim, _) {
    0 <= victim < old @pool_size
      and victim != old @index
      and every Deques<J.Task>.steal_half(_, taken) returned _ { taken.size == 0 }
  }

  claim if result is none {
    Deques<J.Task>.unload never called and @report == old @report
  }

  claim if result is not none {
    any Deques<J.Task>.steal_half(_, taken) returned _ { taken.size > 0 }
  }

  claim every Deques<J.Task>.steal_half(_, taken) returned _ {
    if taken.size > 0 {
      holds(result, taken.item(taken.size - 1))
        and Deques<J.Task>.unload.calls.size == Int(taken.size > 1)
        and @report.moved == old @report.moved + taken.size - 1
    }
  }

  claim before Deques<J.Task>.unload(owner, rest) {
    owner == old @index
      and any Deques<J.Task>.steal_half(_, taken) returned _ {
        rest.size == taken.size - 1 and rest.matches(0, taken, 0, rest.size)
      }
  }

  claim after Deques<J.Task>.unload(_, _) returned :awaited { has_announced<J>() }

  // If it got as much as a full deque gives, it tells the victim that there may be room.
  claim after Deques<J.Task>.steal_half(_, taken) returned _ {
    taken.size < @capacity - @capacity / 2 or Signal.raise(:room) called
  }

  start = @victims.below(@pool_size)
  for offset in 0..@pool_size {
    invariant every other in 0..@pool_size {
      if start <= other < start + offset or other < start + offset - @pool_size {
        other == @index or Deques<J.Task>.steal_half(other) called
      }
    }

    victim = (start + offset) % @pool_size
    if victim == @index { continue }
    Deques<J.Task>.steal_half(victim, edit @loot)
    if @loot.size == @loot.capacity() { Signal.room.raise() }
    task = @loot.pop() else continue
    if @loot.size > 0 {
      @report.moved += @loot.size
      @wake_thieves(Deques<J.Task>.unload(@index, edit @loot))
    }

    return Held { task }
  }

  none
}

fn Worker.wake_thieves(self, stored: Stored) {
  if stored is :awaited { @announce(:news) }
}

spec fn holds<Task: Plain>(held: Held<Task>?, task: Task?) -> Bool {
  if held is some(it) { identical(task, some(it.task)) } else { task is none }
}

// Whether `part` is the run of `tasks` that begins at `start`.
spec fn is_run_of<Task: Plain>(part: [Task], tasks: [Task], start: Int) -> Bool {
  0 <= start <= tasks.size - part.size
    and every i, task in part { identical(task, tasks[start + i]) }
}

spec fn count_dealt<J: Job>() -> Int { Deques<J.Task>.deal.calls.sum(call => call.result else 0) }

spec fn has_announced<J: Job>() -> Bool { Worker<J>.announce(signal: :news) called }

spec fn has_found_deque_empty<J: Job>() -> Bool {
  Worker<J>.pop returned none and after Worker.draw(_) returned true { Worker<J>.pop returned none }
}
