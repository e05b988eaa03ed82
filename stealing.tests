import sim
import tasks
import ./fixtures/drivers { OneBatch, run_one_batch }
import ./fixtures/waiting { spin_until }
import ./scheduler/signals { Signal }

// Records which worker ran each task, in the order that they finished.
locked port Journal = Runs { record, runs }

data Run { task: Int, worker: Int }
type Runs { list: List<Run> = [] }

fn Runs.record(edit self, run: Run) { @list.push(run) }
fn Runs.runs(edit self) -> List<Run> { replace(edit @list, []) }

// Follows how many tasks are on each worker's stack.
locked port Stacks = Depths { enter, leave, deepest }

type Depths { now: [Int; 4] = [0; 4], most: Int = 0 }

fn Depths.enter(edit self, worker: Int) {
  @now[worker] += 1
  @most = max(@most, @now[worker])
}

fn Depths.leave(edit self, worker: Int) { @now[worker] -= 1 }
fn Depths.deepest(self) -> Int { @most }

with Journal = Runs {}, Stacks = Depths {}

// A forest of tasks, which are numbered from 0. A task with no parent is one of the batch's roots.
type Forest { parents: List<Int?>, follows_depth: Bool = false }

Forest is Job {
  Task = Int

  fn run(self, worker: Int, task: Int, spawn: fn(Int)) {
    if @follows_depth { Stacks.enter(worker) }
    for child in @children_of(task) { spawn(child) }
    Journal.record(Run { task, worker })
    if @follows_depth { Stacks.leave(worker) }
  }
}

fn Forest.children_of(self, parent: Int?) -> List<Int> {
  List.filled_by(@parents.size, task => task).filter(task => @parents[task] == parent)
}

// What had happened by the moment that a batch returned.
data Batch { report: Report, runs: List<Run> }

// Runs each forest as a batch.
type InTurn { forests: List<Forest> }

InTurn is Driver {
  Job = Forest
  Result = List<Batch>

  fn drive(self, run_batch: fn(Frozen<Forest>, [Int]) -> Report) -> List<Batch> {
    @forests.map(forest => {
      report = run_batch(Frozen.of(forest), forest.children_of(none))
      Batch { report, runs: Journal.runs() }
    })
  }
}

fn run_in_turn(options: Options, forests: [Forest]) -> List<Batch> {
  with_pool(options, InTurn { forests })
}

fn flat(size: Size) -> Forest { Forest { parents: List<Int?>.filled(size, none) } }

fn binary_tree(size: Size) -> Forest {
  Forest {
    parents: List.filled_by(size, task => if task > 0 { some((task - 1) / 2) } else { none }),
  }
}

fn Batch.ran_each_once(self, forest: Forest) -> Bool {
  @runs.map(run => run.task).sorted() == List.filled_by(forest.parents.size, task => task)
    and @report.tasks_run() == forest.parents.size
}

test "a task that finds its deque full runs on the spot, and the rest are popped newest first" {
  alone = Options { workers: 1, capacity: 2 }
  options = each(alone, Options { ..alone, backlog: 0 }, Options { ..alone, backlog: 1000 })
  batches = run_in_turn(options, [flat(5)])
  expect batches[0].runs.map(run => run.task) == [2, 3, 4, 1, 0]
  expect batches[0].report == Report { popped: 2, run_inline: 3 }
}

expect Options { workers: 1 }.backlog == 65_536

test "each batch returns with all of its tasks and their children run once" {
  options = Options { workers: each(1, 2, 5), capacity: each(1, 3, 256) }
  forests = [binary_tree(40), flat(0), flat(9)]
  batches = run_in_turn(options, forests)
  for i, forest in forests { expect batches[i].ran_each_once(forest) }
  expect Journal.runs() == []
}

type FewWorkers = Int where 2 <= it <= 4
type SmallCapacity = Int where 1 <= it <= 4

// Each entry picks a task's parent from the earlier tasks, or makes it a root.
type Shape = List<u8?> where it.size <= 12

fn forest_of(shape: Shape) -> Forest {
  var parents = List<Int?>()
  for task, pick in shape {
    parents.push(if task > 0 { pick.map(n => Int(n) % task) } else { none })
  }

  Forest { parents }
}

test "any two batches run exactly once each, however the threads interleave" (
  workers: FewWorkers,
  capacity: SmallCapacity,
  first: Shape,
  second: Shape,
) {
  forests = [forest_of(first), forest_of(second)]
  batches = simulate(only: [], () => run_in_turn(Options { workers, capacity }, forests))
  for i, forest in forests { expect batches[i].ran_each_once(forest) }
  expect Journal.runs() == []
}

test "no task of a list that's no longer than the backlog runs on the spot" {
  forests = [flat(20), flat(20)]
  options = Options { workers: each(2, 4), capacity: each(1, 3), backlog: 20 }
  batches = simulate(only: [], () => run_in_turn(options, forests))
  for i, forest in forests {
    expect batches[i].ran_each_once(forest) and batches[i].report.run_inline == 0
  }
}

test "a list that overflows the backlog runs exactly once, however the threads interleave" {
  options = Options { workers: 2, capacity: each(1, 2), backlog: each(0, 3) }
  forests = [flat(13), flat(5)]
  batches = simulate(only: [], () => run_in_turn(options, forests))
  for i, forest in forests { expect batches[i].ran_each_once(forest) }
}

type Few = Int where 0 <= it <= 3

test "any batches run exactly once each, even as workers fill their deques and empty them again" (
  workers: FewWorkers,
  capacity: SmallCapacity,
  limits: (Few, Few, Few),
  shape: Shape,
) {
  tuning = Tuning { pops_before_filling: limits.1, nesting: limits.2, turns: limits.2 + 1 }
  forests = [forest_of(shape), binary_tree(15)]
  options = Options { workers, capacity, backlog: limits.0 }
  batches = simulate(only: [], () => with_tuned_pool(options, tuning, InTurn { forests }))
  for i, forest in forests { expect batches[i].ran_each_once(forest) }
  expect Journal.runs() == []
}

test "a worker that's alone always takes its newest task" {
  forests = [binary_tree(7)]
  tuning = Tuning { pops_before_filling: 0 }
  batches = with_tuned_pool(Options { workers: 1 }, tuning, InTurn { forests })
  expect batches[0].runs.map(run => run.task) == [0, 2, 6, 5, 1, 4, 3]
}

test "a tree that overflows its deques runs exactly once, however the threads interleave" {
  forests = [binary_tree(31), flat(7)]
  batches = simulate(only: [], () => run_in_turn(Options { workers: 3, capacity: 3 }, forests))
  for i, forest in forests { expect batches[i].ran_each_once(forest) }
}

test "a deadline doesn't cut a batch short" {
  forests = [binary_tree(15), flat(6), binary_tree(7)]
  batches = simulate(only: [], () => {
    deadline = 1ms * Sim.below(20)
    tasks.limit_waits(deadline, () => run_in_turn(Options { workers: 3, capacity: 4 }, forests))
  })

  for i, forest in forests { expect batches[i].ran_each_once(forest) }
}

test "workers that only come and go don't wake each other" {
  before = Signal.news.count()
  _ = simulate(only: [], () => run_in_turn(Options { workers: 3 }, [flat(0), flat(0)]))

  // Each batch is announced once, and so is the closing of the pool.
  expect Signal.news.count() == before + 3
}

locked port Room = Headcount { arrive, present }

type Headcount { count: Int = 0 }

fn Headcount.arrive(edit self) { @count += 1 }
fn Headcount.present(self) -> Int { @count }

// No guest leaves until they've all arrived, so a meeting only ends if each gets its own thread.
type Meeting { guests: Int }
type MeetingTask = invite_everyone | attend | pass_by

Meeting is Job {
  Task = MeetingTask

  fn run(self, worker: Int, task: MeetingTask, spawn: fn(MeetingTask)) {
    match task {
      :invite_everyone => for _ in 0..@guests { spawn(:attend) }
      :pass_by => {}
      :attend => {
        Room.arrive()
        spin_until(() => Room.present() == @guests)
        Journal.record(Run { task: 0, worker })
      }
    }
  }
}

test "no worker stays at rest while a task is waiting" with Room = Headcount {} {
  workers = each(2, 4)
  meeting = Meeting { guests: workers }
  report = simulate(only: [], () => run_one_batch(Options { workers }, meeting, [:invite_everyone]))
  expect Journal.runs().map(run => run.worker).sorted() == List.filled_by(workers, i => i)
  expect report.stolen >= workers - 1
}

// Runs an empty batch, pauses and then holds a meeting. Returns how often the workers read a signal
// during the pause.
type LateMeeting { guests: Int, pause: Duration }

LateMeeting is Driver {
  Job = Meeting
  Result = Int

  fn drive(self, run_batch: fn(Frozen<Meeting>, [MeetingTask]) -> Report) -> Int {
    job = Frozen.of(Meeting { guests: @guests })
    _ = run_batch(job, [])
    before = ProcessCounters.count.calls.size
    _ = tasks.sleep(@pause)
    looks = ProcessCounters.count.calls.size - before
    _ = run_batch(job, [:invite_everyone])
    looks
  }
}

test "idle helpers sleep, and all come back however long they've slept" with Room = Headcount {} {
  meeting = LateMeeting { guests: 3, pause: each(1s, 10_000h) }
  looks = simulate(only: [], () => with_pool(Options { workers: 3 }, meeting))
  expect Journal.runs().map(run => run.worker).sorted() == [0, 1, 2]

  // The helpers may still have been on their way to rest.
  expect looks < 30
}

test "a long task doesn't hold up the rest of a long list" with Room = Headcount {} {
  // The first guest is the first root that fits in no deque.
  roots: List<MeetingTask> = [:pass_by, :pass_by, :attend, :pass_by, :pass_by, :attend]
  options = Options { workers: 2, capacity: 1 }
  _ = simulate(only: [], () => run_one_batch(options, Meeting { guests: 2 }, roots))
  expect Journal.runs().map(run => run.worker).sorted() == [0, 1]
}

// A list in which one task doesn't end until all of them have begun. The others are the roots of
// trees, whose tasks compete with the list for the backlog.
type Queue { size: Size, long_task: Size, tree_depth: Few }
type QueueTask = first(Int) | fork(Int)

Queue is Job {
  Task = QueueTask

  fn run(self, _worker: Int, task: QueueTask, spawn: fn(QueueTask)) {
    match task {
      :first(number) => {
        Room.arrive()
        if number == @long_task {
          spin_until(() => Room.present() == @size)
        } else {
          spawn(:fork(@tree_depth))
        }
      }
      :fork(0) => {}
      :fork(depth) => for _ in 0..2 { spawn(:fork(depth - 1)) }
    }
  }
}

type ListSize = Int where 1 <= it <= 12

test "no task holds up a list that's no longer than the backlog, whatever the others spawn" (
  workers: FewWorkers,
  capacity: SmallCapacity,
  size: ListSize,
  position: u8,
  tree_depth: Few,
) with Room = Headcount {} {
  queue = Queue { size, long_task: Int(position) % size, tree_depth }
  batch = OneBatch { job: queue, roots: List.filled_by(size, number => QueueTask.first(number)) }
  options = Options { workers, capacity, backlog: size }
  report =
    simulate(only: [], () => with_tuned_pool(options, Tuning { nesting: 0, turns: 1 }, batch))
  expect report.tasks_run() == 1 + (size - 1) * (2 << tree_depth)
}

// Runs some batches, and returns how many bytes the whole program allocated meanwhile. That's never
// 0 in a test, whose runner allocates for each call of a port.
type Metered { batches: Size }

// A task is the depth of a binary tree.
type Forks {}

Forks is Job {
  Task = Int

  fn run(self, _worker: Int, depth: Int, spawn: fn(Int)) {
    if depth > 0 {
      for _ in 0..2 { spawn(depth - 1) }
    }
  }
}

Metered is Driver {
  Job = Forks
  Result = Int

  fn drive(self, run_batch: fn(Frozen<Forks>, [Int]) -> Report) -> Int {
    job = Frozen.of(Forks {})
    sim.bytes_allocated(
      () => for _ in 0..@batches {
        _ = run_batch(job, [2, 2])
        _ = tasks.sleep(1s)
      }
    )
  }
}

test "larger deques take no more memory once the driver has begun" {
  small = with_pool(Options { workers: 2, capacity: 100 }, Metered { batches: 1 })
  large = with_pool(Options { workers: 2, capacity: 10_000 }, Metered { batches: 1 })
  expect large == small
}

test "no thread makes room for tasks once the driver has begun, however they interleave" (
  workers: FewWorkers,
  batches: Few,
) {
  // A task has 8 bytes, so even half of a deque takes four times this many. The runner's own bytes
  // are far fewer.
  capacity = 25_000
  options = Options { workers, capacity }
  expect simulate(only: [], () => with_pool(options, Metered { batches })) < capacity
}

// The rest of a chain. Each link spawns the next, between some older and some younger side tasks.
// The older ones are short chains themselves.
data Link { left: Size = 0, sides: Sides = Sides {} }
data Sides { older: Few = 0, older_left: Few = 0, younger: Few = 0 }

fn Link.count_tasks(self) -> Int {
  1 + @left * (1 + @sides.older * (1 + @sides.older_left) + @sides.younger)
}

type Chains {}

Chains is Job {
  Task = Link

  fn run(self, worker: Int, link: Link, spawn: fn(Link)) {
    Stacks.enter(worker)
    if link.left > 0 {
      for _ in 0..link.sides.older { spawn(Link { left: link.sides.older_left }) }
      spawn(Link { ..link, left: link.left - 1 })
      for _ in 0..link.sides.younger { spawn(Link {}) }
    }

    Stacks.leave(worker)
  }
}

// Each entry is a chain, or else a single task.
type ChainShapes = List<Sides?> where it.size <= 6

test "no mix of chains nests half as deep as one is long, whatever room there is" (
  capacity: SmallCapacity,
  limits: (Few, Few),
  shapes: ChainShapes,
) {
  length = 64
  roots = shapes.map(shape => shape.map(sides => Link { left: length, sides }) else Link {})

  // Each of a link's seven children gets a turn of its own, as up to 1,025 do in a real pool.
  tuning = Tuning { pops_before_filling: limits.1, nesting: 6, turns: 7 }
  options = Options { workers: each(1, 2), capacity, backlog: limits.0 }
  batch = OneBatch { job: Chains {}, roots }
  report = simulate(only: [], () => with_tuned_pool(options, tuning, batch))
  expect report.tasks_run() == roots.sum(root => root.count_tasks())
  expect Stacks.deepest() < length / 2
}

test "a worker that's alone runs a chain of a hundred on the spot" {
  roots = [Link {}, Link { left: 99 }]
  report = run_one_batch(Options { workers: 1, capacity: 1 }, Chains {}, roots)
  expect report == Report { popped: 1, run_inline: 100 } and Stacks.deepest() == 100
}

// A chain whose links spawn the next after many side tasks. A task is how many links are left.
type Wide { sides: Int }

Wide is Job {
  Task = Int

  fn run(self, worker: Int, left: Int, spawn: fn(Int)) {
    if left == 0 { return }
    Stacks.enter(worker)
    for _ in 0..@sides { spawn(0) }
    spawn(left - 1)
    Stacks.leave(worker)
  }
}

test "with no backlog, a link gets its turn after more siblings than the limit on nesting" {
  (links, sides) = (300, Tuning {}.nesting + 20)
  report = run_one_batch(Options { workers: 1, capacity: 1, backlog: 0 }, Wide { sides }, [links])
  expect report.tasks_run() == 1 + links * (1 + sides)
  expect Stacks.deepest() < links
}

// Each entry picks a task's parent from the four before it, which makes long and bushy chains.
type DeepShape = List<Few> where it.size <= 30

fn deep_forest_of(shape: DeepShape) -> Forest {
  parents = List<Int?>.filled_by(shape.size, task => Size.of(task - 1 - shape[task]))
  Forest { parents, follows_depth: true }
}

test "no forest nests past the limit, if the backlog has a place for each task" (
  capacity: SmallCapacity,
  limits: (Few, Few),
  shape: DeepShape,
) {
  forest = deep_forest_of(shape)
  tuning = Tuning { pops_before_filling: limits.0, nesting: limits.1, turns: limits.1 + 1 }
  options = Options { workers: each(1, 2, 4), capacity, backlog: shape.size }
  batches = simulate(only: [], () => with_tuned_pool(options, tuning, InTurn { forests: [forest] }))
  expect batches[0].ran_each_once(forest)

  // Those that run on the spot are on top of one that was popped or stolen.
  expect Stacks.deepest() <= tuning.nesting + 1
}
