// One thread's part in a sweep.
//
// The pieces are the leaves of a tree, which halves them again and again and so fixes the order of
// combining. A worker walks that tree once for each stretch that it takes on, and skips whatever
// isn't its own. Inside the stretch it combines by itself, and only at the ends in the ledger.
//
// Careful: a share may be large, so the walk mustn't recurse. With a few shares on the stack for
// each level of the tree, a sweep of some dozens of pieces would use it up.

import ./bell { Bell, has_announced_news }
import ./board { Report }
import ./job { SweepJob }
import ./ledger { Ledger }
import ./pieces { Count, Level, Plan, Span, most_halvings }
import ./places { Places }
import ./stretches { Stretches }

// A worker gathers this many results before it takes the lock on the driver's list.
const results_per_store = 1024

pub type Sweeper<J: SweepJob> {
  pub readonly index: Int,
  pool_size: Int,
  bell: Bell,
  report: Report = Report {},

  // The runs above the one that the walk is at, outermost first. For each whose cut the walk has
  // crossed, there's also the earlier part's total, unless that was left to another worker.
  path: List<Span>,
  earlier_totals: List<J.Share?>,

  // Results that haven't been stored yet. They're of consecutive items, from `first_gathered` on.
  gathered: List<J.Result>,
  first_gathered: Count = 0,
} where 0 <= index < pool_size

pub fn Sweeper.new(index: Int, pool_size: Int, bell: Bell) -> Sweeper<J> {
  var path = List<Span>(), earlier_totals = List<J.Share?>(), gathered = List<J.Result>()
  path.reserve(most_halvings)
  earlier_totals.reserve(most_halvings)
  gathered.reserve(results_per_store)
  Sweeper { index, pool_size, bell, path, earlier_totals, gathered }
}

// Gives each worker an equal stretch. It ignores thieves' marks, so the caller has to wake
// everyone.
pub fn Sweeper.deal(self, pieces: Span) {
  // Each stretch begins where the last one ended, and the last of them ends with the pieces.
  claim before Stretches.assign(owner, stretch) {
    owner == Stretches.assign.calls.size and stretch.start == pieces.start + count_assigned()
  }

  claim Stretches.assign.calls.size == @pool_size and count_assigned() == pieces.size()

  var start = pieces.start
  for owner in 0..@pool_size {
    end = start + (pieces.end - start).ceil_div(@pool_size - owner)
    _ = Stretches.assign(owner, Span { start, end })
    start = end
  }
}

// Works out pieces until it finds none waiting, and returns its report on them.
pub fn Sweeper.run_pieces(edit self, job: J) -> Report {
  plan = Ledger<J.Share>.plan() else return Report {}
  while @find_piece() is some(first) {
    @first_gathered = plan.items_of(first).start
    if @walk(job, plan, first) is some(total) { Ledger<J.Share>.record(total) }
    if not @gathered.is_empty() { @store_results() }
  }

  replace(edit @report, Report {})
}

// Works out `first` and the rest of this worker's stretch, which follows it. Returns the sweep's
// total, unless another worker will.
fn Sweeper.walk(edit self, job: J, plan: Plan, first: Count) -> J.Share? {
  var run = plan.pieces(), piece = first
  loop {
    @descend(run, piece)
    var total = some(@total_piece(job, plan.items_of(piece), plan.keeps_results))

    // The next piece stays within the thieves' reach until this one has ended.
    has_next = @pop() is not none
    run = @climb(job, first, piece, has_next, edit total) else return total

    // It crosses the cut to the next piece, and sets aside the total of what came before.
    @earlier_totals.push(total)
    piece = run.start
  }
}

// Extends the path from `top` down to one of its pieces.
inline fn Sweeper.descend(edit self, top: Span, piece: Count) {
  var run = top
  while run.size() > 1 {
    @path.push(run)
    (earlier, later) = run.halves()
    run = if earlier.has(piece) { earlier } else { later }
  }
}

// Goes back up the path, and makes `total` that of each run that it leaves. The walk has covered
// the pieces from `first` to `last`. If it has another, this stops at the cut just before that
// piece, and returns the part that begins there.
inline fn Sweeper.climb(
  edit self,
  job: J,
  first: Count,
  last: Count,
  has_next: Bool,
  edit total: J.Share?,
) -> Span? {
  loop {
    (_, later) = (try @path.last()).halves()
    cut = later.start
    if has_next and last < cut { return later }
    _ = @path.pop()
    level = @path.size
    total = if last < cut {
      // The walk ended before the cut, so the later part is another's.
      join(job, level, cut, total, none)
    } else if first < cut {
      // It began before the cut and has passed it, so it set the earlier total aside as it crossed.
      join(job, level, cut, @earlier_totals.pop() else panic("a walk lost a subtotal"), total)
    } else {
      // It began after the cut, so the earlier part is another's.
      join(job, level, cut, none, total)
    }
  }
}

// Combines the totals of the parts on each side of a cut, as far as this worker has them.
internal fn join<J: SweepJob>(
  job: J,
  level: Level,
  cut: Count,
  left: J.Share?,
  right: J.Share?,
) -> J.Share? {
  match (left, right) {
    (some(earlier), some(later)) => job.combine(earlier, later)
    (some(earlier), none) => job.combine(earlier, try Ledger<J.Share>.meet(level, cut, earlier))
    (none, some(later)) => job.combine(try Ledger<J.Share>.meet(level, cut, later), later)
    (none, none) => none
  }
}

internal fn Sweeper.total_piece(edit self, job: J, items: Span, keeps_results: Bool) -> J.Share {
  var total = @work_out(job, items.start, keeps_results)
  for item in items.start + 1..items.end {
    total = job.combine(total, @work_out(job, item, keeps_results))
  }

  total
}

inline fn Sweeper.work_out(edit self, job: J, item: Count, keeps_result: Bool) -> J.Share {
  (outcome, share) = job.work_out(@index, item)
  if keeps_result {
    @gathered.push(outcome)
    if @gathered.size == results_per_store { @store_results() }
  }

  share
}

fn Sweeper.store_results(edit self) {
  Places<J.Result>.store(@first_gathered, @gathered)
  @first_gathered += @gathered.size
  @gathered.clear()
}

fn Sweeper.find_piece(edit self) -> Count? {
  // It only steals when it has no stretch of its own, and only gives up if that fails too.
  claim before Sweeper.steal(_) { Sweeper<J>.pop returned none }
  claim Sweeper<J>.pop.calls.size == 1
  claim every Sweeper<J>.pop(_) returned piece { piece is none or result == piece }
  claim every Sweeper<J>.steal(_) returned piece { result == piece }
  claim if result is none { Sweeper<J>.steal returned none }

  @pop() else @steal()
}

fn Sweeper.pop(edit self) -> Count? {
  claim Stretches.pop.calls.size == 1
  claim every Stretches.pop(owner) returned piece { owner == @index and result == piece }

  piece = try Stretches.pop(@index)
  @report.popped += 1
  piece
}

// Tries each other worker once, beginning with the next. As with tasks, it returns one piece of the
// loot, and the rest become its own stretch.
fn Sweeper.steal(edit self) -> Count? {
  // It only gives up once it has found every other stretch empty.
  claim if result is none {
    Stretches.assign never called
      and every other in 0..@pool_size { other == @index or Stretches.steal_half(other) called }
  }

  // It stops at the first theft that gets anything, and none of the loot is lost or repeated.
  claim before Stretches.steal_half(_) {
    every Stretches.steal_half(_) returned loot { loot.size() == 0 }
  }

  claim if result is not none {
    any Stretches.steal_half(_) returned loot { loot.size() > 0 }
  }

  claim every Stretches.steal_half(_) returned loot {
    if loot.size() > 0 {
      result == loot.start and Stretches.assign.calls.size == Int(loot.size() > 1)
    }
  }

  claim before Stretches.assign(owner, rest) {
    owner == old @index
      and last Stretches.steal_half returned loot
      and rest.start == loot.start + 1
      and rest.end == loot.end
  }

  claim after Stretches.assign(_, _) returned :awaited { has_announced_news() }

  for offset in 1..@pool_size {
    invariant every other in 0..@pool_size {
      if @index < other < @index + offset or other < @index + offset - @pool_size {
        Stretches.steal_half(other) called
      }
    }

    loot = Stretches.steal_half((@index + offset) % @pool_size)
    if loot.size() == 0 { continue }
    rest = Span { ..loot, start: loot.start + 1 }
    if rest.size() > 0 { @bell.wake_thieves(Stretches.assign(@index, rest)) }
    @report.stolen += 1
    @report.moved += rest.size()
    return loot.start
  }

  none
}

spec fn count_assigned() -> Int { Stretches.assign.calls.sum(call => call.args.pieces.size()) }
