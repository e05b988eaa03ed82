// Sweeps from end to end, on simulated threads. large_sweeps.stet has the large ones.

import sim
import stealing { Options, Refusal, Report, RunBatch, Sweep, SweepDriver, SweepInto, Swept }
import tasks
import ../fixtures/lopsided { Hooks, Lopsided }
import ../fixtures/waiting { spin_until }

// Records what the job is asked to do, and the report of the latest batch or sweep.
locked port Journal = Calls {
  note_item,
  note_combining,
  note_report,
  items,
  item_count,
  workers,
  combinings,
  last_report,
}

type Calls {
  worked_out: List<(Int, Int)> = [],
  combined: List<(Int, Int)> = [],
  report: Report? = none,
}

fn Calls.note_item(edit self, item: Int, worker: Int) { @worked_out.push((item, worker)) }
fn Calls.note_combining(edit self, earlier: Int, later: Int) { @combined.push((earlier, later)) }
fn Calls.note_report(edit self, report: Report) { @report = report }
fn Calls.items(self) -> List<Int> { @worked_out.map(call => call.0).sorted() }
fn Calls.item_count(self) -> Int { @worked_out.size }
fn Calls.workers(self) -> List<Int> { @worked_out.map(call => call.1).sorted() }
fn Calls.combinings(self) -> List<(Int, Int)> { @combined.sorted() }
fn Calls.last_report(self) -> Report? { @report }

with Journal = Calls {}

// Keeps the journal. Each of the long items doesn't end until `awaited` items have begun.
type Watch { long_items: List<Int> = [], awaited: Int = 0 }

Watch is Hooks {
  Task = Int

  fn before_item(self, worker: Int, item: Int) {
    Journal.note_item(item, worker)
    if @long_items.has(item) { spin_until(() => Journal.item_count() >= @awaited) }
  }

  fn before_combining(self, earlier: Int, later: Int) { Journal.note_combining(earlier, later) }
}

type Watched = Lopsided<Watch>

const watched = Lopsided { hooks: Watch {} }

// The order of combining, on lists, with none of the scheduler's code.
fn plain_total(count: Int, piece_size: Int) -> Int? {
  if count == 0 { return none }
  total_of_pieces(List.filled_by(count, item => item + 1).chunks(piece_size).map(total_of_shares))
}

fn total_of_shares(shares: [Int]) -> Int {
  var total = shares[0]
  for share in shares[1..] { total = (2 * total + 3 * share) % 1_000_000_007 }
  total
}

fn total_of_pieces(totals: [Int]) -> Int {
  if totals.size == 1 { return totals[0] }
  half = totals.size / 2
  total_of_shares([total_of_pieces(totals[..half]), total_of_pieces(totals[half..])])
}

// A sweep has a count, a size of piece unless that's picked, and perhaps the length of a list
// that's filled with -1.
type Call =
  | batch(Size)
  | sweep(Int, Int)
  | sweep_into(Int, Int, Size)
  | auto_sweep(Int)
  | auto_sweep_into(Int, Size)

// What had happened by the moment that a call returned.
data Answer {
  total: Int? = none,
  tasks: Int = 0,
  items: Int = 0,
  piece_size: Int = 1,
  results: List<Int> = [],
  refusal: Refusal? = none,
}

type InTurn { job: Watched, calls: List<Call> }

InTurn is SweepDriver {
  Job = Watched
  Result = List<Answer>

  fn drive(
    self,
    run_batch: RunBatch<Watched>,
    sweep: Sweep<Watched>,
    sweep_into: SweepInto<Watched>,
  ) -> List<Answer> {
    job = Frozen.of(@job)
    @calls.map(call => {
      before = Journal.item_count()
      var results = List<Int>()
      swept = match call {
        :batch(size) => Swept<Int> { total: none, report: run_batch(job, List.filled(size, 0)) }
        :sweep(count, piece_size) => sweep(job, count, piece_size)
        :sweep_into(count, piece_size, places) => {
          results.grow_to(places, -1)
          sweep_into(job, count, piece_size, edit results)
        }
        :auto_sweep(count) => stealing.auto_sweep(sweep, job, count)
        :auto_sweep_into(count, places) => {
          results.grow_to(places, -1)
          stealing.auto_sweep_into(sweep_into, job, count, edit results)
        }
      } catch refusal {
        return Answer { results, refusal }
      }

      items = Journal.item_count() - before
      Swept { total, report, piece_size } = swept
      Journal.note_report(report)
      Answer { total, tasks: report.tasks_run(), items, piece_size, results }
    })
  }
}

fn run_in_turn(options: Options, calls: [Call], job: Watched = watched) -> List<Answer> {
  stealing.with_sweeping_pool(options, InTurn { job, calls })
}

fn every_pool() -> List<Options> {
  var pools = List<Options>()
  for workers in [1, 2, 4, 64] {
    pools.push(Options { workers })
    pools.push(Options { workers, capacity: 1, backlog: 0 })
    pools.push(Options { workers, capacity: 3, backlog: 7 })
  }

  pools
}

fn numbers_below(count: Int) -> List<Int> { List.filled_by(count, number => number) }

test "the size of the pieces decides the total, and the pool doesn't" {
  (piece_size, total, pieces) =
    each((2, 2288, 5), (3, 1192, 4), (1, 2120, 10), (10, 5084, 1), (Int.max_value(), 5084, 1))
  answers = run_in_turn(each(every_pool()), [:sweep(10, piece_size)])
  expect answers == [Answer { total, tasks: pieces, items: 10, piece_size }]
  expect Journal.items() == numbers_below(10)
}

test "five pieces are combined as two and three" {
  _ = run_in_turn(each(every_pool()), [:sweep(10, 2)])
  within_pieces = [(1, 2), (3, 4), (5, 6), (7, 8), (9, 10)].list()
  across_pieces = [(8, 18), (38, 48), (28, 220), (70, 716)].list()
  expect Journal.combinings() == (within_pieces + across_pieces).sorted()
}

test "no items have no total, and one item's share is its own" {
  answers = run_in_turn(each(every_pool()), [:sweep(0, 5), :sweep_into(0, 5, 0), :sweep(1, 5)])
  empty = Answer { piece_size: 5 }
  expect answers == [empty, empty, Answer { total: 1, tasks: 1, items: 1, piece_size: 5 }]
  expect Journal.combinings() == []
}

test "a bad count or size of piece is refused, and the pool carries on" {
  (call, refusal) = each(
    (Call.sweep(-1, 2), Refusal.negative_count),
    (Call.sweep(10, 0), Refusal.piece_size_under_one),
    (Call.sweep(0, -1), Refusal.piece_size_under_one),
  )

  answers = run_in_turn(Options { workers: each(1, 4) }, [call, :sweep(10, 2)])
  expect answers == [Answer { refusal }, Answer { total: 2288, tasks: 5, items: 10, piece_size: 2 }]
  expect Journal.items() == numbers_below(10)
}

test "a list is refused, and left as it was, unless the sweep fits it" {
  (count, piece_size, places, refusal) = each(
    (100_003, 64, 100_002, Refusal.list_of_another_length),
    (100_003, 64, 100_004, Refusal.list_of_another_length),
    (3, 64, 0, Refusal.list_of_another_length),
    (0, 64, 3, Refusal.list_of_another_length),
    (3, 0, 3, Refusal.piece_size_under_one),
    (-1, 0, 3, Refusal.negative_count),
  )

  answers = run_in_turn(each(every_pool()), [:sweep_into(count, piece_size, places)])
  expect answers == [Answer { results: List.filled(places, -1), refusal }]
  expect Journal.items() == []
}

type FewWorkers = Int where 2 <= it <= 4
type ItemCount = Int where 0 <= it <= 40
type PieceSize = Int where 1 <= it <= 4

fn expected_answer(count: Int, piece_size: Int) -> Answer {
  total = plain_total(count, piece_size)
  Answer { total, tasks: count.ceil_div(piece_size), items: count, piece_size }
}

fn with_squares(answer: Answer) -> Answer {
  Answer { ..answer, results: List.filled_by(answer.items, item => item * item) }
}

test "results reach their places, even if there are more than a worker gathers at once" {
  (count, piece_size) = (each(1023, 1024, 1025, 4100), each(100, 5000))
  answers = run_in_turn(Options { workers: each(1, 3) }, [:sweep_into(count, piece_size, count)])
  expect answers == [with_squares(expected_answer(count, piece_size))]
}

test "any sweeps and batches mix, however the threads interleave" (
  workers: FewWorkers,
  first: (ItemCount, PieceSize),
  second: (ItemCount, PieceSize),
) {
  calls: List<Call> = [
    :sweep_into(first.0, first.1, first.0),
    :batch(5),
    :sweep(second.0, second.1),
  ]
  answers = simulate(only: [], () => run_in_turn(Options { workers, capacity: 2 }, calls))
  expect answers[0] == with_squares(expected_answer(first.0, first.1))
  expect answers[1] == Answer { tasks: 5 }
  expect answers[2] == expected_answer(second.0, second.1)
  expect Journal.items() == (numbers_below(first.0) + numbers_below(second.0)).sorted()
}

test "a pool that has swept still keeps a long list in its backlog" {
  options = Options { workers: 4, capacity: 1, backlog: 5000 }
  _ = run_in_turn(options, [:sweep(10, 2), :batch(5000)])
  expect Journal.last_report() is some(report)
    and report.tasks_run() == 5000
    and report.run_inline == 0
}

test "a sweep's report leaves out the batch before it" {
  options = Options { workers: 1, capacity: 1, backlog: 0 }
  answers = run_in_turn(options, [:batch(5), :sweep(10, 3), :sweep_into(3, 0, 2)])
  expect answers[1].total == 1192 and Journal.last_report() == Report { popped: 4 }
  expect answers[2].refusal == :piece_size_under_one
}

test "a deadline doesn't cut a sweep short" {
  calls: List<Call> = [:batch(6), :sweep_into(31, 2, 31), :batch(6), :sweep(10, 2)]
  answers = simulate(only: [], () => {
    tasks.limit_waits(1ms * Sim.below(20), () => run_in_turn(Options { workers: 4 }, calls))
  })

  batch = Answer { tasks: 6 }
  expect answers == [batch, with_squares(expected_answer(31, 2)), batch, expected_answer(10, 2)]
}

// Sweeps once a minute until it's canceled, as README.md advises. It then sweeps once more, and
// returns how many sweeps came before that one.
type UntilCanceled {}

UntilCanceled is SweepDriver {
  Job = Watched
  Result = Int

  fn drive(
    self,
    _run_batch: RunBatch<Watched>,
    sweep: Sweep<Watched>,
    _sweep_into: SweepInto<Watched>,
  ) -> Int {
    job = Frozen.of(watched)
    var sweeps = 0
    while not tasks.is_canceled() {
      _ = sweep(job, 0, 1) catch refusal { panic("{refusal}") }
      sweeps += 1
      _ = tasks.sleep(1m)
    }

    // A helper that hadn't had a turn since the deadline would still join one more sweep.
    _ = as_cleanup(() => tasks.sleep(3s))
    _ = sweep(job, 40, 1) catch refusal { panic("{refusal}") }
    sweeps
  }
}

test "a driver can notice a deadline, after which the calling thread sweeps alone" {
  sim.set_max_delay(100ms)
  sweeps = simulate(only: [], () => {
    tasks.limit_waits(150s, () => {
      stealing.with_sweeping_pool(Options { workers: 4 }, UntilCanceled {})
    })
  })

  expect sweeps == 3 and Journal.workers() == List.filled(40, 0)
}

type PieceCount = Int where 1 <= it <= 12

test "long items hold up only their own pieces, while any worker is free" (
  workers: FewWorkers,
  pieces: PieceCount,
  picks: [u8; 3],
) {
  // Each is the first of a piece's two items, so the second is all that can't begin.
  long_items = Set.of(picks[..workers - 1].map(pick => Int(pick) % pieces * 2)).keys()
  job = Lopsided { hooks: Watch { long_items, awaited: 2 * pieces - long_items.size } }
  options = Options { workers, capacity: 1, backlog: 0 }
  answers = simulate(only: [], () => run_in_turn(options, [:sweep(2 * pieces, 2)], job))
  expect answers == [expected_answer(2 * pieces, 2)]
}

test "each item is told its own worker's number" {
  job = Lopsided { hooks: Watch { long_items: [0, 1, 2], awaited: 3 } }
  _ = simulate(only: [], () => run_in_turn(Options { workers: 3 }, [:sweep(3, 1)], job))
  expect Journal.workers() == [0, 1, 2]
}

test "a few items get a piece each" {
  job = Lopsided { hooks: Watch {}, just_adds: true }
  answers = run_in_turn(Options { workers: 4 }, [:auto_sweep(65)], job)
  expect answers == [Answer { total: 2145, tasks: 65, items: 65, piece_size: 1 }]
}

test "a long item holds up none of a few others, if the size is picked" {
  job = Lopsided { hooks: Watch { long_items: [0], awaited: 60 }, just_adds: true }
  answers = simulate(only: [], () => run_in_turn(Options { workers: 4 }, [:auto_sweep(60)], job))
  expect answers == [Answer { total: 1830, tasks: 60, items: 60, piece_size: 1 }]
}

test "one driver can leave the size out, and then give one" {
  expect run_in_turn(each(every_pool()), [:auto_sweep(10), :sweep(10, 3)]) == [
    Answer { total: 2120, tasks: 10, items: 10, piece_size: 1 },
    Answer { total: 1192, tasks: 4, items: 10, piece_size: 3 },
  ]
}

test "a picked size works as a given one does, and is the same on any pool" {
  calls: List<Call> = [:auto_sweep(10_001), :auto_sweep_into(10_001, 10_001)]
  answers = run_in_turn(Options { workers: each(1, 4, 64) }, calls)
  expect answers == [expected_answer(10_001, 2), with_squares(expected_answer(10_001, 2))]
}

test "with no items, the picked size is 1" {
  answers = run_in_turn(each(every_pool()), [:auto_sweep(0), :auto_sweep_into(0, 0)])
  expect answers == List.filled(2, Answer { total: none, tasks: 0, piece_size: 1 })
  expect Journal.items() == []
}

test "a bad count or list is refused with a picked size too" {
  (call, places, refusal) = each(
    (Call.auto_sweep(-1), 0, Refusal.negative_count),
    (Call.auto_sweep(Int.min_value()), 0, Refusal.negative_count),
    (Call.auto_sweep_into(-1, 9), 9, Refusal.negative_count),
    (Call.auto_sweep_into(10, 9), 9, Refusal.list_of_another_length),
    (Call.auto_sweep_into(10, 11), 11, Refusal.list_of_another_length),
  )

  answers = run_in_turn(Options { workers: 4 }, [call])
  expect answers == [Answer { results: List.filled(places, -1), refusal }]
  expect Journal.items() == []
}

// This would stop compiling if a driver's functions changed their types, as by an optional size.
type SpelledOut {}

SpelledOut is SweepDriver {
  Job = Watched
  Result = Int?

  fn drive(
    self,
    _run_batch: fn(Frozen<Watched>, [Int]) -> Report,
    sweep: fn(Frozen<Watched>, Int, Int) -> Swept<Int> fails Refusal,
    _sweep_into: fn(Frozen<Watched>, Int, Int, edit List<Int>) -> Swept<Int> fails Refusal,
  ) -> Int? {
    sweep(Frozen.of(watched), 10, 3).total catch _ { none }
  }
}

test "a driver can spell out the types of its functions" {
  expect stealing.with_sweeping_pool(Options { workers: 4 }, SpelledOut {}) == 1192
}
