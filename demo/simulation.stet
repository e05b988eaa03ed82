// Moves the stars, with one batch of the scheduler's for the forces of each step.

import stealing { Driver, Job, Options, Report }
import ./gravity { GroupPulls, Pull, group_count, group_size, pull_on_group }
import ./star { Star }
import ./tree { Node }

const time_step: F32 = 0.05

// What the tasks of one step read.
type Field { stars: List<Star>, nodes: List<Node> }

// A task is a range of groups of stars. Nobody knows in advance what one will cost.
data Groups { start: Size, end: Size }

Field is Job {
  Task = Groups

  // It spawns the upper half of its range again and again, and keeps the first group for itself. So
  // the oldest tasks in a deque are the largest, and those are the ones that a thief takes.
  fn run(self, _worker: Int, groups: Groups, spawn: fn(Groups)) {
    var end = groups.end
    while end - groups.start > 1 {
      middle = groups.start + (end - groups.start) / 2
      spawn(Groups { start: middle, end })
      end = middle
    }

    started = Clock.monotonic()
    pulls = pull_on_group(@nodes, @stars, groups.start)
    Results.store(groups.start, pulls, Clock.monotonic() - started)
  }
}

// Each group has its own place here, so the order in which the tasks finish makes no difference.
locked port Results = Forces { reset, store, remove }

type Forces { groups: List<GroupPulls> = [], busy: Duration = 0s }

fn Forces.reset(edit self, count: Size) {
  self = Forces { groups: List.filled(count, [Pull {}; group_size]) }
}

fn Forces.store(edit self, group: Size, pulls: GroupPulls, took: Duration) {
  @groups[group] = pulls
  @busy += took
}

fn Forces.remove(edit self) -> Forces { replace(edit self, Forces {}) }

fn Forces.pull_on(self, star: Size) -> Pull { @groups[star / group_size][star % group_size] }

fn Forces.range_of_interactions(self) -> (u32, u32) {
  var fewest = u32.max_value(), most: u32 = 0
  for group in @groups {
    for pull in group {
      (fewest, most) = (min(fewest, pull.interactions), max(most, pull.interactions))
    }
  }

  (fewest, most)
}

// Whether a plain loop on this thread gets the very same bits.
fn Field.agrees_with(self, forces: Forces) -> Bool {
  for group in 0..group_count(@stars) {
    for lane, pull in pull_on_group(@nodes, @stars, group) {
      if bits_of(pull) != bits_of(forces.groups[group][lane]) { return false }
    }
  }

  true
}

fn bits_of(pull: Pull) -> [u32; 4] {
  a = pull.acceleration
  [a.x.bits(), a.y.bits(), a.z.bits(), pull.interactions]
}

pub data Simulation {
  stars: List<Star>,
  steps: Size,
  verifies: Bool = false,  // Whether to work out each step's forces again on one thread.
}

pub data Step {
  report: Report,
  interactions: (u32, u32),  // the fewest and the most for any star
  busy: Duration,            // the time that all threads together spent on forces
  batch_time: Duration,
  total_time: Duration,  // the batch, building the tree and moving the stars
  is_verified: Bool,
}

pub data Outcome { stars: List<Star>, steps: List<Step> }

pub fn Simulation.run(self, options: Options) -> Outcome {
  require not @stars.is_empty()

  with Results = Forces {} { stealing.with_pool(options, self) }
}

Simulation is Driver {
  Job = Field
  Result = Outcome

  fn drive(self, run_batch: fn(Frozen<Field>, [Groups]) -> Report) -> Outcome {
    var field = Frozen.of(Field { stars: @stars, nodes: [] }), steps = List<Step>()
    all_groups = Groups { start: 0, end: group_count(@stars) }
    for _ in 0..@steps {
      started = Clock.monotonic()
      field.edit_value(value => { value.nodes = tree.build(edit value.stars) })
      Results.reset(all_groups.end)

      batch_started = Clock.monotonic()
      report = run_batch(field, [all_groups])
      batch_ended = Clock.monotonic()
      forces = Results.remove()
      is_verified = @verifies and field.agrees_with(forces)

      move_started = Clock.monotonic()
      field.edit_value(value => move(edit value.stars, forces))
      steps.push(Step {
        report,
        interactions: forces.range_of_interactions(),
        busy: forces.busy,
        batch_time: batch_ended - batch_started,
        total_time: (batch_ended - started) + (Clock.monotonic() - move_started),
        is_verified,
      })
    }

    Outcome { stars: field.stars, steps }
  }
}

// One step of the leapfrog method, in which the velocities are half a step behind the positions.
fn move(edit stars: [Star], forces: Forces) {
  for i, edit star in stars {
    star.velocity = star.velocity.plus(forces.pull_on(i).acceleration.times(time_step))
    star.position = star.position.plus(star.velocity.times(time_step))
  }
}
