// Runs flood fills, which need far more of the backlog than a chain does. ordinary_build.sh also
// runs this.

import stealing { Job, Options }
import ../fixtures/drivers { run_one_batch }

locked port Grid = Marks { mark, are_all_marked, enter, leave, deepest }

// The depths only mean something on one worker.
type Marks { cells: List<Bool>, depth: Int = 0, most_depth: Int = 0 }

// Returns true if the cell wasn't marked yet.
fn Marks.mark(edit self, cell: Int) -> Bool { not replace(edit @cells[cell], true) }
fn Marks.are_all_marked(self) -> Bool { not @cells.has(false) }

fn Marks.enter(edit self) {
  @depth += 1
  @most_depth = max(@most_depth, @depth)
}

fn Marks.leave(edit self) { @depth -= 1 }
fn Marks.deepest(self) -> Int { @most_depth }

// A task is a cell, and spawns each neighbor that it's the first to mark.
type Flood { side: Size }

Flood is Job {
  Task = Int

  fn run(self, _worker: Int, cell: Int, spawn: fn(Int)) {
    Grid.enter()
    (x, y) = (cell % @side, cell / @side)
    if x > 0 and Grid.mark(cell - 1) { spawn(cell - 1) }
    if x < @side - 1 and Grid.mark(cell + 1) { spawn(cell + 1) }
    if y > 0 and Grid.mark(cell - @side) { spawn(cell - @side) }
    if y < @side - 1 and Grid.mark(cell + @side) { spawn(cell + @side) }
    Grid.leave()
  }
}

fn check(options: Options, side: Size) {
  with Grid = Marks { cells: List.filled(side * side, false) } {
    _ = Grid.mark(0)
    report = run_one_batch(options, Flood { side }, [0])
    if report.tasks_run() != side * side { panic("a flood reported the wrong number of tasks") }
    if not Grid.are_all_marked() { panic("a flood missed a cell") }

    // Any deeper than README.md's figure, and a flood with larger frames might not finish.
    if Grid.deepest() > 250_000 { panic("a flood nested {Grid.deepest()} deep") }
    Console.print("{options}, {side} by {side}: {report}")
  }
}

fn main() {
  // README.md's safe size is a place for each cell.
  for workers in [1, 2, 4] { check(Options { workers, backlog: 1_960_000 }, 1400) }
  check(Options { workers: 1, backlog: 4_000_000 }, 2000)

  // This one fills the backlog, and the stack holds the rest.
  check(Options { workers: 1 }, 1000)
}
