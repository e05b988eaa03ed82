// These play the workers of a sweep by hand, a step at a time.

import ../fixtures/lopsided { Lopsided }
import ./job { Job }
import ./ledger { LockedLedger }
import ./signals { Signal }
import ./stretches { LockedStretch }

const workers = 3

// Records the first item of each store, and how many results it had.
type Counted { stores: List<(Int, Int)> = [] }

Counted is Places<Int> {
  fn exchange(edit self, edit _list: List<Int>) {}
  fn store(edit self, first: Count, results: [Int]) { @stores.push((first, results.size)) }
}

with Stretches = List.filled_by(workers, _ => LockedStretch.new()),
  Ledger = LockedLedger<Int>.new(workers),
  Places = Counted {}

fn new_sweeper(index: Int) -> Sweeper<Lopsided> {
  Sweeper<Lopsided>.new(index, workers, Bell.new())
}

test "pieces are dealt evenly, and in order" {
  (count, ends) = each((1, [1, 1, 1]), (6, [2, 4, 6]), (7, [3, 5, 7]))
  new_sweeper(0).deal(Span { end: count })
  for owner, end in ends { expect Stretches.steal_half(owner).end == end }
}

test "any one worker can finish a sweep, by robbing the others" {
  var sweeper = new_sweeper(each(0..workers))
  plan = Plan.new(10, 2)
  Ledger<Int>.begin(plan)
  sweeper.deal(plan.pieces())
  report = sweeper.run_pieces(lopsided.bare)
  expect report.tasks_run() == 5 and report.stolen >= 3
  expect Ledger<Int>.end() == 2288
}

test "a thief works out one piece of its loot, and counts the rest as moved" {
  var thief = new_sweeper(1)
  Ledger<Int>.begin(Plan.new(4, 1))
  _ = Stretches.assign(0, Span { end: 4 })

  // It takes two of the four, and then one at a time.
  expect thief.run_pieces(lopsided.bare) == Report { popped: 1, stolen: 3, moved: 1 }
}

test "a thief wakes a worker that had found its stretch empty" {
  var thief = new_sweeper(1), idle = new_sweeper(2)
  expect idle.steal() is none
  _ = Stretches.assign(0, Span { end: 4 })
  before = Signal.news.count()
  expect thief.steal() == 2 and Signal.news.count() != before
}

test "results are stored many at a time, whatever the size of the pieces" {
  var sweeper = new_sweeper(0), places = Counted {}
  plan = Plan.new(2500, each(1, 7, 2500), 2500)
  Ledger<Int>.begin(plan)
  _ = Stretches.assign(0, plan.pieces())
  with Places = edit places { _ = sweeper.run_pieces(lopsided.bare) }
  expect places.stores == [(0, 1024), (1024, 1024), (2048, 452)]
}

test "there's nothing to work out during an ordinary batch" {
  var sweeper = new_sweeper(0)
  expect sweeper.run_pieces(lopsided.bare) == Report {}
  expect Stretches.pop never called
}

// A share is twice README.md's limit of 1 MB, since a test's frames are smaller than a build's.
type Bulky {}
type Bulk = [Int; 262_144]

Bulky is Job {
  Task = ()

  fn run(self, _worker: Int, _task: (), _spawn: fn(())) {}
}

Bulky is SweepJob {
  Result = Int
  Share = Bulk

  fn work_out(self, _worker: Int, item: Int) -> (Int, Bulk) { (item, [item; 262_144]) }
  fn combine(self, earlier: Bulk, _later: Bulk) -> Bulk { earlier }
}

type Doublings = Int where 0 <= it <= 63
type FewPieces = Int where 1 <= it <= 4

// No test could finish the longest sweeps, but a worker's stack only depends on its own stretch.
test "a worker has the stack for large shares, anywhere in a sweep of any length" (
  doublings: Doublings,
  position: u64,
  size: FewPieces,
) with Ledger = LockedLedger<Bulk>.new(1) {
  count = max(Int.max_value() >> doublings, size)
  start = Int(position >> 1) % (count - size + 1)
  var sweeper = Sweeper<Bulky>.new(0, 1, Bell.new())
  Ledger<Bulk>.begin(Plan.new(count, 1))
  _ = Stretches.assign(0, Span { start, end: start + size })
  expect sweeper.run_pieces(Bulky {}) == Report { popped: size }
}
