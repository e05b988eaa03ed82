// Claims about how a worker works out items and combines their shares.
//
// As in conduct.stet, they're proved of the real code with a stand-in job, which may give any
// results and shares at all. Nothing here is ever run.

import ./job { Job, SweepJob }
import ./ledger { Ledger }
import ./pieces { Count, Level, Span }
import ./sweeper { Sweeper }

pub port Answers {
  work_out(worker: Int, item: Int) -> (Int, Int)
  combine(earlier: Int, later: Int) -> Int
}

pub type AnySweep {}

pub AnySweep is Job {
  Task = Int

  fn run(self, _worker: Int, _task: Int, _spawn: fn(Int)) {}
}

pub AnySweep is SweepJob {
  Result = Int
  Share = Int

  fn work_out(self, worker: Int, item: Int) -> (Int, Int) { Answers.work_out(worker, item) }
  fn combine(self, earlier: Int, later: Int) -> Int { Answers.combine(earlier, later) }
}

pub fn total_piece(edit worker: Sweeper<AnySweep>, items: Span, keeps_results: Bool) -> Int {
  require items.size() >= 1

  // Each item is worked out just once, in order, and with the worker's own number.
  claim Answers.work_out.calls.size == items.size()
  claim before Answers.work_out(number, item) {
    number == old worker.index and item == items.start + Answers.work_out.calls.size
  }

  // Each share after the first is combined, on the right, with the total so far.
  claim Answers.combine.calls.size == items.size() - 1
  claim before Answers.combine(earlier, later) {
    Answers.work_out.calls.size == Answers.combine.calls.size + 2
      and is_total_so_far(earlier)
      and last Answers.work_out returned answer
      and later == answer.1
  }

  claim is_total_so_far(result)

  worker.total_piece(AnySweep {}, items, keeps_results)
}

spec fn is_total_so_far(total: Int) -> Bool {
  if Answers.combine called {
    last Answers.combine returned total
  } else {
    Answers.work_out.calls.first() is some(call)
      and call.result is some(answer)
      and total == answer.1
  }
}

pub fn join(level: Level, cut: Count, left: Int?, right: Int?) -> Int? {
  // A part's total goes to the ledger just when the worker lacks the other's.
  claim Ledger<Int>.meet.calls.size == Int((left is none) != (right is none))
  claim before Ledger<Int>.meet(row, at, subtotal) {
    row == level and at == cut and subtotal == (left else right)
  }

  // If it then has both, it combines them once, with the earlier on the left.
  claim (result is not none)
    == ((left is not none and right is not none) or Ledger<Int>.meet returned some(_))
  claim Answers.combine.calls.size == Int(result is not none)
  claim if result is some(total) { Answers.combine returned total }
  claim before Answers.combine(earlier, later) { is_part(earlier, left) and is_part(later, right) }

  sweeper.join(AnySweep {}, level, cut, left, right)
}

spec fn is_part(total: Int, own: Int?) -> Bool {
  if own is none { Ledger<Int>.meet returned some(total) } else { own == total }
}
