// The sweep that's under way, and the subtotals that are waiting to be combined.
//
// A worker combines whatever it has both parts of. If it has only one, it brings that here. The
// first of the two to come is left, and the worker that brings the second takes it and carries on.
// So nobody waits for another, and the job's own code never runs under this lock.

import ./pieces { Count, Plan }

// A subtotal only waits at a run of pieces that reaches past an end of what some worker has taken
// on. A run is halved at most 63 times, so no more than that many can reach past each end.
const most_waiting_per_worker = 2 * 63

pub port Ledger<Share: Plain> {
  begin(plan: Plan)

  // This is none during an ordinary batch.
  plan() -> Plan?

  // Brings the subtotal of one part of a run, and returns the other's if that has come already.
  // `cut` is the later part's first piece, which is different for every run.
  meet(cut: Count, subtotal: Share) -> Share?

  record(total: Share)

  // Returns the total.
  end() -> Share
}

pub data Waiting<Share: Plain> { cut: Count, subtotal: Share }

// The list's room is only reserved, so it takes no memory until it's used.
pub locked type LockedLedger<Share: Plain> {
  pub readonly current: Plan? = none,
  pub readonly waiting: List<Waiting<Share>>,
  capacity: Size,
  pub readonly total: Share? = none,
} where waiting.size <= capacity

pub fn LockedLedger.new(workers: Size) -> LockedLedger<Share> {
  capacity = workers * most_waiting_per_worker
  var waiting = List<Waiting<Share>>()
  waiting.reserve(capacity)
  LockedLedger { waiting, capacity }
}

pub LockedLedger<Share> is Ledger<Share> {
  internal fn begin(edit self, plan: Plan) { @current = plan }
  internal fn plan(self) -> Plan? { @current }

  internal fn meet(edit self, cut: Count, subtotal: Share) -> Share? {
    // A subtotal is either kept or answered with the one that was left at the same cut.
    claim (result is none) == (old @waiting).all(entry => entry.cut != cut)
    claim if result is some(other) {
      @waiting.size == old @waiting.size - 1
        and any entry in old @waiting { entry.cut == cut and identical(entry.subtotal, other) }
    } else {
      identical(@waiting, old @waiting + [Waiting { cut, subtotal }])
    }

    // Those at other cuts stay.
    claim every entry in old @waiting {
      entry.cut == cut or any kept in @waiting { identical(kept, entry) }
    }

    if @waiting.find_where(entry => entry.cut == cut) is some(i) {
      return @waiting.swap_remove(i).subtotal
    }

    if @waiting.size == @capacity { panic("more subtotals are waiting than there's room for") }
    @waiting.push(Waiting { cut, subtotal })
    none
  }

  internal fn record(edit self, total: Share) {
    claim old @total is none and identical(@total, some(total))

    if @total is not none { panic("a sweep was totaled twice") }
    @total = total
  }

  internal fn end(edit self) -> Share {
    // Nothing is left over for the next batch.
    claim identical(some(result), old @total)
    claim @current is none and @waiting.is_empty() and @total is none

    if not @waiting.is_empty() { panic("a subtotal was left out of a sweep's total") }
    @current = none
    @total.take() else panic("a sweep ended without a total")
  }
}
