// The threads of a pool that sweeps, and the calls that its driver makes.
//
// A sweep is a batch with no tasks in the deques. So it's opened, joined and finished as any other
// is, and each worker that joins it works out pieces until it finds none.

import ./bell { Bell }
import ./board { Report }
import ./job { SweepJob }
import ./ledger { Ledger }
import ./pieces { Plan, Refusal }
import ./places { Places }
import ./ring { Capacity }
import ./sweeper { Sweeper }
import ./worker { Tuning, Worker }

pub data Swept<Share: Plain> {
  total: Share?,   // This is none if there were no items.
  report: Report,  // Each piece is one task.

  // The size that the sweep used. The default is only for callers that build a Swept themselves.
  piece_size: Int = 1,
}

pub type SweepingWorker<J: SweepJob> { worker: Worker<J>, sweeper: Sweeper<J> }

pub fn SweepingWorker.new(
  index: Int,
  pool_size: Int,
  capacity: Capacity,
  bell: Bell,
) -> SweepingWorker<J> {
  SweepingWorker {
    worker: Worker<J>.new(index, pool_size, capacity, Tuning {}, bell),
    sweeper: Sweeper<J>.new(index, pool_size, bell),
  }
}

pub fn SweepingWorker.help(take self) { @worker.help(job => @sweeper.run_pieces(job)) }

fn SweepingWorker.sweep(edit self, job: Frozen<J>, plan: Plan) -> Swept<J.Share> {
  claim result.piece_size == plan.piece_size

  piece_size = plan.piece_size
  if plan.count == 0 { return Swept { total: none, report: Report {}, piece_size } }
  Ledger<J.Share>.begin(plan)
  @sweeper.deal(plan.pieces())
  report = @worker.lead(job, [], value => @sweeper.run_pieces(value))
  Swept { total: Ledger<J.Share>.end(), report, piece_size }
}

pub fn run_batch<J: SweepJob>(job: Frozen<J>, roots: [J.Task]) -> Report {
  with_leader<J, Report>((edit leader) => leader.worker.lead(job, roots))
}

pub fn sweep<J: SweepJob>(job: Frozen<J>, count: Int, piece_size: Int) -> Swept<J.Share>
    fails Refusal {
  plan = Plan.new(count, piece_size)
  with_leader<J, Swept<J.Share>>((edit leader) => leader.sweep(job, plan))
}

pub fn sweep_into<J: SweepJob>(
  job: Frozen<J>,
  count: Int,
  piece_size: Int,
  edit results: List<J.Result>,
) -> Swept<J.Share> fails Refusal {
  plan = Plan.new(count, piece_size, results.size)
  Places<J.Result>.exchange(edit results)
  swept = with_leader<J, Swept<J.Share>>((edit leader) => leader.sweep(job, plan))
  Places<J.Result>.exchange(edit results)
  swept
}

pub fn dismiss_helpers<J: SweepJob>() {
  with_leader<J, ()>((edit leader) => leader.worker.dismiss_helpers())
}

// The leader waits here between the driver's calls. The driver is given several functions, and they
// couldn't all edit one variable.
pub port Desk<J: SweepJob> {
  put(take leader: SweepingWorker<J>)
  remove() -> SweepingWorker<J>?
}

pub data LeaderSlot<J: SweepJob> { leader: SweepingWorker<J>? }

pub LeaderSlot<J> is Desk<J> {
  fn put(edit self, take leader: SweepingWorker<J>) { @leader = leader }
  fn remove(edit self) -> SweepingWorker<J>? { @leader.take() }
}

fn with_leader<J: SweepJob, R: Owned>(call: fn(edit SweepingWorker<J>) -> R) -> R {
  var leader = Desk<J>.remove() else panic("a batch began before the last one had finished")
  outcome = call(edit leader)
  Desk<J>.put(leader)
  outcome
}
