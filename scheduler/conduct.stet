// Claims about the order in which a worker does things, over a whole batch or a helper's whole
// life.
//
// They can't stand on the generic functions themselves, since a proof can't follow an unknown job.
// So they're proved of the real worker with a job whose tasks may spawn any children at all.
// Nothing here is ever run.

import ./board { Board, Report }
import ./job { Job }
import ./worker { Worker }

pub port Children {
  next(parent: Int) -> Int?
}

pub type AnyJob {}

pub AnyJob is Job {
  Task = Int

  fn run(self, _worker: Int, task: Int, spawn: fn(Int)) {
    while Children.next(task) is some(child) { spawn(child) }
  }
}

pub fn lead(edit leader: Worker<AnyJob>, job: Frozen<AnyJob>, roots: [Int]) -> Report {
  // Each root is dealt, stocked or spawned, just once.
  claim count_given() == roots.size
  claim before Worker<AnyJob>.deal(_, given) { given == roots and count_given() == 0 }
  claim before Worker<AnyJob>.stock(_, rest) { rest == roots[count_given()..] }
  claim before Worker<AnyJob>.spawn_root(_, _, root) { root == roots.get(count_given()) }

  leader.lead(job, roots)
}

spec fn count_given() -> Int {
  Worker.deal.calls.sum(call => call.result else 0)
    + Worker.stock.calls.sum(call => call.result else 0)
    + Worker.spawn_root.calls.size
}
