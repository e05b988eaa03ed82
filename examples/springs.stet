// Moves a million weights on springs, and prints their total energy after each step.

import cores
import stealing { Job, Options, RunBatch, Sweep, SweepDriver, SweepInto, SweepJob }

data Weight { position: F64, speed: F64 = 0.0 }
type Springs { weights: List<Weight> }

// The same job could run ordinary batches too. This one has no tasks.
Springs is Job {
  Task = ()

  fn run(self, _worker: Int, _task: (), _spawn: fn(())) {}
}

// An item's result is its weight after the step, and its share is that weight's energy.
Springs is SweepJob {
  Result = Weight
  Share = F64

  fn work_out(self, _worker: Int, item: Int) -> (Weight, F64) {
    speed = @weights[item].speed - 0.1 * @weights[item].position
    position = @weights[item].position + 0.1 * speed
    (Weight { position, speed }, (position * position + speed * speed) / 2.0)
  }

  fn combine(self, earlier: F64, later: F64) -> F64 { earlier + later }
}

type Simulation { count: Size, steps: Size }

Simulation is SweepDriver {
  Job = Springs
  Result = List<F64>

  fn drive(
    self,
    _run_batch: RunBatch<Springs>,
    _sweep: Sweep<Springs>,
    sweep_into: SweepInto<Springs>,
  ) -> List<F64> {
    weights = List.filled_by(@count, i => Weight { position: 1.0 / F64(i + 1) })
    var next = copy weights, job = Frozen.of(Springs { weights }), energies = List<F64>()
    for _ in 0..@steps {
      swept = sweep_into(job, @count, 1000, edit next) catch refusal { panic("{refusal}") }
      if swept.total is some(energy) { energies.push(energy) }

      // The results are the next step's data, and nothing is copied.
      job.edit_value(springs => swap(edit springs.weights, edit next))
    }

    energies
  }
}

fn main() {
  simulation = Simulation { count: 1_000_000, steps: 3 }
  energies = stealing.with_sweeping_pool(Options { workers: cores.count() }, simulation)
  for energy in energies { Console.print("{energy}") }
}
