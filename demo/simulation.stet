// Moves the stars, with one batch of the scheduler's for the forces of each step.

import stealing { Driver, Job, Options, Report }
import ./gravity { GroupPulls, Pull, pull_on_group }
import ./star { Bounds, Star }
import ./tree { Group, Tree, group_size }

const time_step: F32 = 0.05

// What the tasks of one step read.
type Field { tree: Tree }

// A task is a range of groups of stars. Nobody knows in advance what one will cost.
data Groups { start: Size, end: Size }

Field is Job {
  Task = Groups

  // It spawns the upper half of its range again and again, and keeps the first group for itself. So
  // the oldest tasks in a deque are the largest, and those are the ones that a thief takes.
  fn run(self, _worker: Int, groups: Groups, spawn: fn(Groups)) {
    var end = groups.end
    while end - groups.start > 1 {
      middle = groups.start + (end - groups.start) / 2
      spawn(Groups { start: middle, end })
      end = middle
    }

    started = Clock.monotonic()
    var stars = @tree.group(groups.start)
    pulls = pull_on_group(@tree.nodes, stars)
    for lane, edit star in stars { move(edit star, pulls[lane]) }
    tally = Tally.of(stars, pulls, Clock.monotonic() - started)
    Results.store(groups.start, stars, pulls, tally)
  }
}

// One step of the leapfrog method, in which the velocities are half a step behind the positions.
fn move(edit star: Star, pull: Pull) {
  star.velocity = star.velocity.plus(pull.acceleration.times(time_step))
  star.position = star.position.plus(star.velocity.times(time_step))
}

// What's known of some groups once they've moved. It doesn't depend on the order they're added in.
data Tally {
  bounds: Bounds = Bounds {},
  fewest_interactions: u32 = u32.max_value(),
  most_interactions: u32 = 0,
  busy: Duration = 0s,
}

fn Tally.of(moved: Group, pulls: GroupPulls, busy: Duration) -> Tally {
  var tally = Tally { bounds: Bounds.around(moved), busy }
  for pull in pulls {
    tally.fewest_interactions = min(tally.fewest_interactions, pull.interactions)
    tally.most_interactions = max(tally.most_interactions, pull.interactions)
  }

  tally
}

fn Tally.add(edit self, other: Tally) {
  @bounds.add(other.bounds)
  @fewest_interactions = min(@fewest_interactions, other.fewest_interactions)
  @most_interactions = max(@most_interactions, other.most_interactions)
  @busy += other.busy
}

// Each group has its own place here, so the order in which the tasks finish makes no difference.
locked port Results = Sky { store, exchange }

type Sky {
  stars: List<Star> = [],
  pulls: List<GroupPulls> = [],  // These are only kept for verifying.
  tally: Tally = Tally {},
}

fn Sky.store(edit self, group: Size, moved: Group, pulls: GroupPulls, tally: Tally) {
  first = group * group_size
  count = min(@stars.size - first, group_size)
  @stars[first..first + count].copy_from(moved[..count])
  if not @pulls.is_empty() { @pulls[group] = pulls }
  @tally.add(tally)
}

fn Sky.exchange(edit self, take other: Sky) -> Sky { replace(edit self, other) }

// Whether a plain loop on this thread gets the very same bits.
fn Field.agrees_with(self, pulls: [GroupPulls]) -> Bool {
  for group in 0..@tree.group_count() {
    for lane, pull in pull_on_group(@tree.nodes, @tree.group(group)) {
      if bits_of(pull) != bits_of(pulls[group][lane]) { return false }
    }
  }

  true
}

fn bits_of(pull: Pull) -> [u32; 4] {
  a = pull.acceleration
  [a.x.bits(), a.y.bits(), a.z.bits(), pull.interactions]
}

pub data Simulation {
  stars: List<Star>,
  steps: Size,
  verifies: Bool = false,  // Whether to work out each step's forces again on one thread.
}

pub data Step {
  report: Report,
  interactions: (u32, u32),  // the fewest and the most for any star
  busy: Duration,            // the time that all threads together spent on forces and moves
  batch_time: Duration,
  total_time: Duration,  // the batch, and building the tree
  is_verified: Bool,
}

pub data Outcome { stars: List<Star>, steps: List<Step> }

pub fn Simulation.run(take self, options: Options) -> Outcome {
  require not @stars.is_empty()

  Simulation { stars, steps, verifies } = take self
  kept_groups = if verifies { stars.size.ceil_div(group_size) } else { 0 }
  pulls = List.filled(kept_groups, [Pull {}; group_size])
  tally = Tally { bounds: Bounds.around(stars) }

  // A driver can only read itself, so the stars reach it through the port, without a copy.
  with Results = Sky { stars, pulls, tally } {
    stealing.with_pool(options, Stepper { steps, verifies })
  }
}

type Stepper { steps: Size, verifies: Bool }

Stepper is Driver {
  Job = Field
  Result = Outcome

  fn drive(self, run_batch: fn(Frozen<Field>, [Groups]) -> Report) -> Outcome {
    var field = Frozen.of(Field { tree: Tree.new() }), steps = List<Step>()
    var sky = Results.exchange(Sky {})
    for _ in 0..@steps {
      started = Clock.monotonic()
      field.edit_value(value => value.tree.rebuild(sky.stars, sky.tally.bounds))

      // The tree has the stars now, so the tasks can write over them.
      sky.tally = Tally {}
      _ = Results.exchange(sky)
      batch_started = Clock.monotonic()
      report = run_batch(field, [Groups { start: 0, end: field.tree.group_count() }])
      ended = Clock.monotonic()
      sky = Results.exchange(Sky {})

      steps.push(Step {
        report,
        interactions: (sky.tally.fewest_interactions, sky.tally.most_interactions),
        busy: sky.tally.busy,
        batch_time: ended - batch_started,
        total_time: ended - started,
        is_verified: @verifies and field.agrees_with(sky.pulls),
      })
    }

    Outcome { stars: take sky.stars, steps }
  }
}
