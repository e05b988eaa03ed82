// Collides two galaxies, and shows how the scheduler shared out the work.

import cli
import cores
import stealing { Options, WorkerCount }
import ./energy
import ./galaxies
import ./picture
import ./simulation { Simulation, Step }

// A tree has fewer than two nodes for each star, and numbers them with u32s.
type StarCount = Int where 1 <= it <= 1 << 31
type Positive = Int where 1 <= it <= Size.max_items()

// Collides two galaxies, and shows how the work was shared among the threads.
data Arguments {
  stars: StarCount = 50_000,
  steps: Positive = 12,
  workers: WorkerCount?,     // threads, or one for each core if it's left out
  capacity: Positive = 256,  // the most tasks that can wait in each worker's deque
  verify: Bool,              // run it all again on one thread, and compare the forces and energy
  energy: Bool,              // add up the kinetic energy after each step
}

Arguments is cli.Cli {}

fn main() -> u8 {
  arguments = cli.read<Arguments>("galaxies") catch e { return cli.report(e) }
  workers = arguments.workers else cores.count()
  stars = galaxies.about_to_collide(arguments.stars)
  simulation = Simulation {
    stars,
    steps: arguments.steps,
    verifies: arguments.verify,
    sweeps_energy: arguments.energy,
  }

  outcome = simulation.run(Options { workers, capacity: arguments.capacity })

  Console.print(picture.draw(outcome.stars))
  print_steps(outcome.steps, workers)
  if arguments.verify { report_differences(outcome.steps) } else { 0 }
}

// Returns the exit code.
fn report_differences(steps: [Step]) -> u8 {
  require steps.all(step => step.forces != :unchecked and step.energy?.verdict != :unchecked)

  if steps.find_where(step => step.forces == :different) is some(i) {
    Log.line("the forces of step {i + 1} differ from a single thread's")
    return 1
  }

  Console.print("Every force matches a single thread's, bit for bit.")
  if steps.find_where(step => step.energy?.verdict == :different) is some(i) {
    Log.line("the energy of step {i + 1} differs from a single thread's")
    return 1
  }

  if has_energy(steps) { Console.print("So does the energy after every step.") }
  0
}

fn has_energy(steps: [Step]) -> Bool { steps.any(step => step.energy is not none) }

fn print_steps(steps: [Step], workers: Int) {
  print_row(
    ["step", "popped", "stolen", "inline", "work/star", "forces ms", "total ms", "busy"],
    if has_energy(steps) { "kinetic energy" } else { none },
  )

  for i, step in steps {
    cells = [
      "{i + 1}",
      "{step.report.popped}",
      "{step.report.stolen}",
      "{step.report.run_inline}",
      "{step.interactions.0}-{step.interactions.1}",
      (step.batch_time.float_seconds() * 1000.0).to_fixed(1),
      (step.total_time.float_seconds() * 1000.0).to_fixed(1),
      percent(step.busy, step.batch_time * workers),
    ]

    print_row(cells, step.energy.map(measured => energy.text_of(measured.kinetic)))
  }

  busy = steps.sum(step => step.busy)
  in_batches = steps.sum(step => step.batch_time)
  total = steps.sum(step => step.total_time)
  threads = workers.with_noun("thread", "threads")
  Console.print("The run took {total.float_seconds().to_fixed(2)} s on {threads}.")
  (of_batches, of_run) = (percent(busy, in_batches * workers), percent(busy, total * workers))
  Console.print("Time spent on forces: {of_batches} during the batches, {of_run} overall.")
}

fn print_row(cells: [Text], wide_cell: Text?) {
  row = cells.map(cell => cell.pad_start(11)).join("")
  Console.print(if wide_cell is some(cell) { "{row} {cell.pad_start(23)}" } else { row })
}

fn percent(part: Duration, whole: Duration) -> Text {
  if whole == 0s { return "-" }
  "{(100.0 * part.float_seconds() / whole.float_seconds()).to_fixed(0)}%"
}
