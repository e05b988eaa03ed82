// Claims about the order in which a worker does things, over a whole batch or a helper's whole
// life.
//
// They can't stand on the generic functions themselves, since a proof can't follow an unknown job.
// So they're proved of the real worker with a job whose tasks may spawn any children at all.
// Nothing here is ever run.

import ./backlog { Backlog }
import ./bell { Bell, has_announced_news }
import ./board { Board, Report }
import ./deques { Deques }
import ./job { Job }
import ./worker { Held, Worker }

pub port Children {
  next(parent: Int) -> Int?
}

// Stands for a worker's part in a sweep.
pub port Pieces {
  run() -> Report
}

pub type AnyJob {}

pub AnyJob is Job {
  Task = Int

  fn run(self, _worker: Int, task: Int, spawn: fn(Int)) {
    while Children.next(task) is some(child) { spawn(child) }
  }
}

// A proof can't count calls through the recursion that children cause, so `run` and `spawn` use a
// job that has none.
pub type Childless {}

pub Childless is Job {
  Task = Int

  fn run(self, _worker: Int, _task: Int, _spawn: fn(Int)) {}
}

pub fn lead(edit leader: Worker<AnyJob>, job: Frozen<AnyJob>, roots: [Int]) -> Report {
  // Each root is dealt, stocked or spawned, just once. The proof of the count needs the bound
  // first.
  claim count_given() <= roots.size
  claim count_given() == roots.size
  claim before Worker<AnyJob>.deal(_, given) { given == roots and count_given() == 0 }
  claim before Worker<AnyJob>.stock(_, rest) { rest == roots[count_given()..] }
  claim before Worker<AnyJob>.spawn_root(_, _, root) { root == roots.get(count_given()) }

  // The roots have the first call on the backlog, before any task can run and put others there.
  claim before Board<AnyJob>.open(_) { Worker.deal called and Worker.stock called }

  // It gives out roots before it opens its one batch, and then only touches tasks while it's in it.
  claim Board<AnyJob>.open.calls.size == 1
  claim before Worker.deal(_, _) { Board<AnyJob>.open never called }
  claim before Worker.hand_out(_, _, _) { is_in_batch() }
  claim before Worker.run_all_in_reach(_, _) { is_in_batch() }
  claim before Board<AnyJob>.join() { not is_in_batch() }
  claim never uses Deques except [Worker.deal, Worker.hand_out, Worker.run_all_in_reach]
  claim never uses Backlog except [Worker.stock, Worker.hand_out, Worker.run_all_in_reach]
  claim before Worker.stock(_, _) { Board<AnyJob>.open never called or is_in_batch() }

  // It only leaves when it has given out every root, and then found no more tasks.
  claim before Board<AnyJob>.leave(_) { is_in_batch() }
  claim before Board<AnyJob>.leave(_) { has_found_nothing() }
  claim before Board<AnyJob>.leave(report) { last Worker.take_report returned report }
  claim before Board<AnyJob>.leave(_) { count_given() == roots.size }
  claim before Board<AnyJob>.leave(_) {
    after Board<AnyJob>.open(_) returned _ { has_searched() }
  }

  // It wakes the helpers before it runs anything itself.
  claim before Worker.hand_out(_, _, _) {
    after Board<AnyJob>.open(_) returned _ { has_announced_news() }
  }

  // It only rests when it has searched in vain and left others at work, since it counted the news.
  claim before Worker<AnyJob>.rest(_, seen) { last Worker.count_news returned seen }
  claim before Worker.rest(_, _) { not is_in_batch() }
  claim before Worker.rest(_, _) {
    after Worker.count_news(_) returned _ { has_searched() and Board<AnyJob>.leave returned none }
  }

  // It only returns once the board has said that the batch is finished, and with the board's
  // report.
  claim Board<AnyJob>.leave returned some(result) or Board<AnyJob>.join returned :finished(result)
  claim not is_in_batch()

  // It looks for a sweep's pieces whenever it's in the batch, and only then.
  claim before Pieces.run() { is_in_batch() }
  claim before Board<AnyJob>.leave(_) { has_run_pieces() }
  claim before Worker.rest(_, _) {
    after Worker.count_news(_) returned _ { Pieces.run called }
  }

  leader.lead(job, roots, _ => Pieces.run())
}

// `lead` counts each of these calls as giving out a root.
pub fn spawn_root(edit leader: Worker<AnyJob>, root: Int) {
  claim any Worker<AnyJob>.spawn(_, _, held, parent_depth) returned _ {
    held.task == root and parent_depth == 0
  }

  leader.spawn_root(AnyJob {}, root)
}

internal fn run(edit worker: Worker<Childless>, take held: Held<Int>, depth: Size) {
  // The job is given the task just once, however deep the worker's stack is.
  claim Childless.run.calls.size == 1
  claim before Childless.run(_, _, task, _) { task == held.task }

  // A job may keep a place for each worker, so it mustn't be given another's number.
  claim before Childless.run(_, number, _, _) { number == old worker.index }

  worker.run(Childless {}, held, depth)
}

// The same goes for a task that has waited in a deque.
internal fn run_outermost(edit worker: Worker<Childless>, take held: Held<Int>) {
  claim Childless.run.calls.size == 1
  claim before Childless.run(_, number, task, _) {
    number == old worker.index and task == held.task
  }

  worker.run_outermost(Childless {}, held)
}

internal fn spawn(edit worker: Worker<Childless>, take held: Held<Int>, parent_depth: Size) {
  // Nothing runs on the spot unless the deque has refused the task, or is known to be still full.
  claim was_offered(held.task) or was_known_full()
  claim before Childless.run(_, _, _, _) { was_refused(held.task) }

  // Nor does anything nest past the limit, unless the backlog has refused it too.
  claim before Childless.run(_, _, _, _) {
    parent_depth < (old worker).tuning.nesting or was_refused_by_backlog(held.task)
  }

  // Short of that limit, the backlog is left alone.
  claim before Backlog<Int>.stock(tasks) {
    parent_depth >= (old worker).tuning.nesting and was_refused(held.task) and tasks == [held.task]
  }

  // A refused task either runs or goes to the backlog, and just once.
  claim Childless.run.calls.size + Backlog<Int>.stock.calls.sum(call => call.result else 0)
    == Int(was_refused(held.task))
  claim before Childless.run(_, _, task, _) { task == held.task }
  claim before Childless.run(_, number, _, _) { number == old worker.index }

  worker.spawn(Childless {}, held, parent_depth)
}

pub fn help(edit helper: Worker<AnyJob>) {
  // It only touches tasks while it's in a batch.
  claim before Worker.run_all_in_reach(_, _) { is_in_batch() }
  claim before Board<AnyJob>.join() { not is_in_batch() }
  claim never uses Deques except [Worker.run_all_in_reach]
  claim never uses Backlog except [Worker.run_all_in_reach]

  // It only leaves when it has found no more tasks, and never stops without leaving.
  claim before Board<AnyJob>.leave(_) { is_in_batch() }
  claim before Board<AnyJob>.leave(_) { has_found_nothing() }
  claim before Board<AnyJob>.leave(report) { last Worker.take_report returned report }
  claim not is_in_batch()

  // If it finishes a batch, it tells the leader before it rests or stops.
  claim before Worker.rest(_, _) { has_announced_finishes() }
  claim has_announced_finishes()

  // It only rests when it has searched in vain or found no batch, since it counted the news.
  claim before Worker<AnyJob>.rest(_, seen) { last Worker.count_news returned seen }
  claim before Worker.rest(_, _) { not is_in_batch() }
  claim before Worker.rest(_, _) {
    after Worker.count_news(_) returned _ {
      has_searched() or Board<AnyJob>.join returned :finished(_)
    }
  }

  // It only stops when it's told to, and always does then.
  claim Board<AnyJob>.join returned :closed or Worker.rest returned false
  claim before Worker.rest(_, _) { not Board<AnyJob>.join returned :closed }

  // It looks for a sweep's pieces whenever it's in the batch, and only then.
  claim before Pieces.run() { is_in_batch() }
  claim before Board<AnyJob>.leave(_) { has_run_pieces() }
  claim before Worker.rest(_, _) {
    after Worker.count_news(_) returned _ {
      Pieces.run called or Board<AnyJob>.join returned :finished(_)
    }
  }

  helper.help(_ => Pieces.run())
}

spec fn was_offered(task: Int) -> Bool {
  any Worker<Childless>.offer(_, held) returned _ { held.task == task }
}

spec fn was_known_full() -> Bool {
  Worker<Childless>.is_still_full returned true and Worker<Childless>.offer never called
}

spec fn was_refused(task: Int) -> Bool {
  was_known_full() or any Worker<Childless>.offer(_, held) returned some(_) { held.task == task }
}

spec fn was_refused_by_backlog(task: Int) -> Bool {
  any Backlog<Int>.stock(tasks) returned 0 { tasks == [task] }
}

spec fn is_in_batch() -> Bool {
  Board<AnyJob>.open.calls.size
      + Board<AnyJob>.join.calls.count(call => call.result is some(:joined(_)))
    == Board<AnyJob>.leave.calls.size + 1
}

// Whether it has searched in vain since it joined, and since it last stored a task.
spec fn has_found_nothing() -> Bool {
  has_searched()
    and after Board<AnyJob>.join() returned :joined(_) { has_searched() }
    and after Deques<Int>.push(_, _) returned _ { has_searched() }
    and after Backlog<Int>.stock(_) returned _ { has_searched() }
    and after Worker<AnyJob>.find_task(_) returned some(_) { has_searched() }
}

spec fn has_run_pieces() -> Bool {
  Pieces.run called and after Board<AnyJob>.join() returned :joined(_) { Pieces.run called }
}

spec fn has_searched() -> Bool { Worker<AnyJob>.find_task returned none }

spec fn has_announced_finishes() -> Bool {
  after Board<AnyJob>.leave(_) returned some(_) { Bell.announce(signal: :finish) called }
}

spec fn count_given() -> Int {
  Worker.deal.calls.sum(call => call.result else 0)
    + Worker.stock.calls.sum(call => call.result else 0)
    + Worker.spawn_root.calls.size
}
