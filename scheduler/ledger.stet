// The sweep that's under way, and the subtotals that are waiting to be combined.
//
// A worker combines whatever it has both parts of. If it has only one, it brings that here. The
// first of the two to come is left, and the worker that brings the second takes it and carries on.
// So nobody waits for another, and the job's own code never runs under this lock.

import ./pieces { Count, Level, Plan, most_halvings }

// A subtotal only waits at a run of pieces that reaches past an end of what some worker has taken
// on. The runs of one level don't overlap, so only one of them can reach past each end.
const most_waiting_per_worker_and_level = 2

pub port Ledger<Share: Plain> {
  begin(plan: Plan)

  // This is none during an ordinary batch.
  plan() -> Plan?

  // Brings the subtotal of one part of a run, and returns the other's if that has come already.
  // `level` is the run's. `cut` is the later part's first piece, which is different for every run.
  meet(level: Level, cut: Count, subtotal: Share) -> Share?

  record(total: Share)

  // Returns the total.
  end() -> Share
}

pub data Waiting<Share: Plain> { cut: Count, subtotal: Share }

// The lists' room is only reserved, so it takes no memory until it's used. Each level has its own,
// since with large shares on a large pool, one block for them all is more than a system will grant.
pub locked type LockedLedger<Share: Plain> {
  pub readonly current: Plan? = none,
  pub readonly waiting: List<List<Waiting<Share>>>,
  capacity: Size,  // of each level
  pub readonly total: Share? = none,
} where waiting.size == most_halvings
  claim every row in @waiting { row.size <= @capacity }

pub fn LockedLedger.new(workers: Size) -> LockedLedger<Share> {
  capacity = workers * most_waiting_per_worker_and_level
  var waiting = List.filled_by(most_halvings, _ => List<Waiting<Share>>())
  for edit row in waiting { row.reserve(capacity) }
  LockedLedger { waiting, capacity }
}

pub LockedLedger<Share> is Ledger<Share> {
  internal fn begin(edit self, plan: Plan) { @current = plan }
  internal fn plan(self) -> Plan? { @current }

  internal fn meet(edit self, level: Level, cut: Count, subtotal: Share) -> Share? {
    // A subtotal is either kept or answered with the one that was left at the same cut.
    spec before = (old @waiting)[level]
    claim (result is none) == before.all(entry => entry.cut != cut)
    claim if result is some(other) {
      @waiting[level].size == before.size - 1
        and any entry in before { entry.cut == cut and identical(entry.subtotal, other) }
    } else {
      identical(@waiting[level], before + [Waiting { cut, subtotal }])
    }

    // Those at other cuts stay.
    claim every entry in before {
      entry.cut == cut or any kept in @waiting[level] { identical(kept, entry) }
    }

    claim every other, row in @waiting { other == level or identical(row, (old @waiting)[other]) }

    edit row = @waiting[level]
    if row.find_where(entry => entry.cut == cut) is some(i) { return row.swap_remove(i).subtotal }
    if row.size == @capacity { panic("more subtotals are waiting than there's room for") }
    row.push(Waiting { cut, subtotal })
    none
  }

  internal fn record(edit self, total: Share) {
    claim old @total is none and identical(@total, some(total))

    if @total is not none { panic("a sweep was totaled twice") }
    @total = total
  }

  internal fn end(edit self) -> Share {
    // Nothing is left over for the next batch.
    claim identical(some(result), old @total)
    claim @current is none and @waiting.all(row => row.is_empty()) and @total is none

    if @waiting.any(row => not row.is_empty()) {
      panic("a subtotal was left out of a sweep's total")
    }

    @current = none
    @total.take() else panic("a sweep ended without a total")
  }
}
