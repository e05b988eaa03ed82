// Runs large sweeps on real threads.

import arrays
import stealing { Job, Options, Report, RunBatch, Sweep, SweepDriver, SweepInto, SweepJob }
import tasks
import ../fixtures/lopsided { Hooks, Lopsided }

// Counts how often each item has been worked out.
locked port Runs = Tally { record, count, count_once }

type Tally { times_run: List<u8>, runs: Int = 0 }

fn Tally.record(edit self, item: Int) {
  @times_run[item] += 1
  @runs += 1
}

fn Tally.count(self) -> Int { @runs }
fn Tally.count_once(self) -> Int { @times_run.count(times => times == 1) }

fn tally(items: Size) -> Tally { Tally { times_run: List.filled(items, u8(0)) } }

// A sweep of the lopsided job, and what its items do besides.
data Items {
  count: Size,
  piece_size: Int? = none,  // The package picks one if there's none.
  just_adds: Bool = false,
  is_counted: Bool = false,
  long_item: Int? = none,        // This doesn't end until the others have,
  until: MonotonicTime? = none,  // or else until this time.
}

Items is Hooks {
  Task = Int

  fn before_item(self, _worker: Int, item: Int) {
    if @long_item == item { @wait() }
    if @is_counted { Runs.record(item) }
  }
}

fn Items.job(self) -> Frozen<Lopsided<Items>> {
  Frozen.of(Lopsided { hooks: self, just_adds: @just_adds })
}

fn Items.wait(self) {
  limit = @until else Clock.monotonic() + 60s
  while Clock.monotonic() < limit {
    if @until is none and Runs.count() == @count - 1 { return }
  }

  if @until is none { panic("a long item held up other pieces") }
}

// Sweeps the items with a list and without, and checks the total and the number of tasks each time.
data Repeat { items: Items, total: Int, pieces: Int, lists: List<Bool> = [true, false] }

Repeat is SweepDriver {
  Job = Lopsided<Items>
  Result = ()

  fn drive(
    self,
    _run_batch: RunBatch<Lopsided<Items>>,
    sweep: Sweep<Lopsided<Items>>,
    sweep_into: SweepInto<Lopsided<Items>>,
  ) {
    (job, count) = (@items.job(), @items.count)
    for has_list in @lists {
      var results = List.filled(if has_list { count } else { 0 }, -1)
      swept = match (has_list, @items.piece_size) {
        (true, some(size)) => sweep_into(job, count, size, edit results)
        (false, some(size)) => sweep(job, count, size)
        (true, none) => stealing.auto_sweep_into(sweep_into, job, count, edit results)
        (false, none) => stealing.auto_sweep(sweep, job, count)
      } catch refusal {
        panic("a sweep was refused: {refusal}")
      }

      if swept.total != @total { panic("a sweep's total wasn't {@total}") }
      if swept.report.tasks_run() != @pieces { panic("a sweep didn't report {@pieces} tasks") }
      if count.ceil_div(swept.piece_size) != @pieces { panic("a sweep misreported its size") }
      if has_list and not are_squares(results, count) { panic("a result is out of place") }
    }
  }
}

fn are_squares(results: [Int], count: Size) -> Bool {
  results == List.filled_by(count, item => item * item)
}

fn check_once_each(options: Options, repeat: Repeat) {
  with Runs = tally(repeat.items.count) {
    stealing.with_sweeping_pool(options, repeat)
    if Runs.count_once() != repeat.items.count { panic("an item wasn't worked out exactly once") }
  }
}

// Adds up a million fractions, whose sum depends on the order.
type Harmonic {}

Harmonic is Job {
  Task = ()

  fn run(self, _worker: Int, _task: (), _spawn: fn(())) {}
}

Harmonic is SweepJob {
  Result = ()
  Share = F32

  fn work_out(self, _worker: Int, item: Int) -> ((), F32) { ((), 1.0 / F32(item + 1)) }
  fn combine(self, earlier: F32, later: F32) -> F32 { earlier + later }
}

Harmonic is SweepDriver {
  Job = Harmonic
  Result = Bool

  // Returns true if the sums had the right bits every time.
  fn drive(
    self,
    _run_batch: RunBatch<Harmonic>,
    sweep: Sweep<Harmonic>,
    _sweep_into: SweepInto<Harmonic>,
  ) -> Bool {
    job = Frozen.of(self)
    for _ in 0..100 {
      for (piece_size, bits) in [(1000, 0x4166_48a3), (1_000_000, 0x4165_b7bd)] {
        swept = sweep(job, 1_000_000, piece_size) catch _ { return false }
        if swept.total.map(total => Int(total.bits())) != bits { return false }
      }
    }

    true
  }
}

// A batch, a sweep, the batch again and another sweep. The first sweep lasts at least until
// `until`.
data Mix { until: MonotonicTime }
data Mixed { tasks: [Int; 4], totals: [Int?; 2], has_squares: Bool, is_canceled: Bool }

Mix is SweepDriver {
  Job = Lopsided<Items>
  Result = Mixed?

  fn drive(
    self,
    run_batch: RunBatch<Lopsided<Items>>,
    sweep: Sweep<Lopsided<Items>>,
    sweep_into: SweepInto<Lopsided<Items>>,
  ) -> Mixed? {
    count = 100_003
    job = Items { count, long_item: 50_000, until: @until }.job()
    var results = List.filled(count, -1)
    before = run_batch(job, [0; 1000])
    large = sweep_into(job, count, 64, edit results) catch _ { return none }
    is_canceled = tasks.is_canceled()
    after = run_batch(job, [0; 1000])
    small = sweep(job, 10, 2) catch _ { return none }
    Mixed {
      tasks: arrays.map([before, large.report, after, small.report], Report.tasks_run),
      totals: [large.total, small.total],
      has_squares: are_squares(results, count),
      is_canceled,
    }
  }
}

fn check_mix(deadline: Duration, pause: Duration) {
  mixed = tasks.limit_waits(deadline, () => {
    stealing.with_sweeping_pool(Options { workers: 4 }, Mix { until: Clock.monotonic() + pause })
  })

  expected = Mixed {
    tasks: [1000, 1563, 1000, 5],
    totals: [715_502_489, 2288],
    has_squares: true,
    is_canceled: deadline < pause,
  }

  if mixed != expected { panic("sweeps and batches didn't mix") }
}

fn check_pool(options: Options) {
  if not stealing.with_sweeping_pool(options, Harmonic {}) { panic("a sum of floats was off") }
  items = Items { count: 100_003, piece_size: 64 }
  repeat = Repeat { items, total: 715_502_489, pieces: 1563 }
  stealing.with_sweeping_pool(options, repeat)
  check_once_each(options, Repeat {
    ..repeat,
    items: Items { ..items, is_counted: true },
    lists: [true],
  })

  // This total depends on the size, so it shows that every pool picks the same one.
  picked = Repeat { items: Items { count: 100_003 }, total: 356_023_070, pieces: 9092 }
  stealing.with_sweeping_pool(options, picked)
}

fn check_picked_sizes() {
  million = Items { count: 1_000_000, just_adds: true }
  for workers in [1, 4, 64] {
    repeat = Repeat { items: million, total: 500_000_500_000, pieces: 10_000 }
    stealing.with_sweeping_pool(Options { workers }, repeat)
  }

  uneven = Items { count: 100_003, just_adds: true, is_counted: true }
  listed = Repeat { items: uneven, total: 5_000_350_006, pieces: 9092, lists: [true] }
  check_once_each(Options { workers: 4 }, listed)

  few = Items { count: 60, just_adds: true, is_counted: true, long_item: 0 }
  held_up = Repeat { items: few, total: 1830, pieces: 60, lists: [false] }
  check_once_each(Options { workers: 4 }, held_up)

  many = Items { count: 5_000_000, just_adds: true }
  largest = Repeat { items: many, total: 12_500_002_500_000, pieces: 10_000 }
  stealing.with_sweeping_pool(Options { workers: 256 }, largest)
}

fn check_all() {
  for workers in [1, 2, 4, 64] {
    check_pool(Options { workers })
    check_pool(Options { workers, capacity: 1, backlog: 0 })
    check_pool(Options { workers, capacity: 3, backlog: 7 })
  }

  for long_item in [0, 30_000, 59_999] {
    items = Items { count: 60_000, piece_size: 1, is_counted: true, long_item }
    repeat = Repeat { items, total: 288_648_785, pieces: 60_000, lists: [false] }
    check_once_each(Options { workers: 4 }, repeat)
  }

  items = Items { count: 5_000_000, piece_size: 1 }
  many_pieces = Repeat { items, total: 30_029_899, pieces: 5_000_000 }
  for workers in [1, 4, 256] {
    stealing.with_sweeping_pool(Options { workers }, many_pieces)
    stealing.with_sweeping_pool(Options { workers, backlog: 1000 }, many_pieces)
  }

  check_picked_sizes()
  check_mix(deadline: 1h, pause: 0s)
  check_mix(deadline: 500ms, pause: 1s)
}

fn main() {
  with Runs = tally(0) { check_all() }
}
