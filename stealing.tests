// Records which worker ran each task, in the order that they finished.
locked port Journal = Runs { record, runs }

data Run { task: Int, worker: Int }
type Runs { list: List<Run> = [] }

fn Runs.record(edit self, run: Run) { @list.push(run) }
fn Runs.runs(edit self) -> List<Run> { replace(edit @list, []) }

with Journal = Runs {}

// A forest of tasks, which are numbered from 0. A task with no parent is one of the batch's roots.
type Forest { parents: List<Int?> }

Forest is Job {
  Task = Int

  fn run(self, worker: Int, task: Int, spawn: fn(Int)) {
    for child in @children_of(task) { spawn(child) }
    Journal.record(Run { task, worker })
  }
}

fn Forest.children_of(self, parent: Int?) -> List<Int> {
  List.filled_by(@parents.size, task => task).filter(task => @parents[task] == parent)
}

// What had happened by the moment that a batch returned.
data Batch { report: Report, runs: List<Run> }

// Runs each forest as a batch.
type InTurn { forests: List<Forest> }

InTurn is Driver {
  Job = Forest
  Result = List<Batch>

  fn drive(self, run_batch: fn(Frozen<Forest>, [Int]) -> Report) -> List<Batch> {
    @forests.map(forest => {
      report = run_batch(Frozen.of(forest), forest.children_of(none))
      Batch { report, runs: Journal.runs() }
    })
  }
}

fn run_in_turn(options: Options, forests: [Forest]) -> List<Batch> {
  with_pool(options, InTurn { forests })
}

fn flat(size: Size) -> Forest { Forest { parents: List<Int?>.filled(size, none) } }

fn binary_tree(size: Size) -> Forest {
  Forest {
    parents: List.filled_by(size, task => if task > 0 { some((task - 1) / 2) } else { none }),
  }
}

fn Batch.ran_each_once(self, forest: Forest) -> Bool {
  @runs.map(run => run.task).sorted() == List.filled_by(forest.parents.size, task => task)
    and @report.tasks_run() == forest.parents.size
}

test "a task that finds its deque full runs on the spot, and the rest are popped newest first" {
  batches = run_in_turn(Options { workers: 1, capacity: 2 }, [flat(5)])
  expect batches[0].runs.map(run => run.task) == [2, 3, 4, 1, 0]
  expect batches[0].report == Report { popped: 2, run_inline: 3 }
}

test "each batch returns with all of its tasks and their children run once" {
  options = Options { workers: each(1, 2, 5), capacity: each(1, 3, 256) }
  forests = [binary_tree(40), flat(0), flat(9)]
  batches = run_in_turn(options, forests)
  for i, forest in forests { expect batches[i].ran_each_once(forest) }
  expect Journal.runs() == []
}
