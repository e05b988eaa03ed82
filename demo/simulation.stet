// Moves the stars, with two of the scheduler's batches for each step. The first builds the tree,
// and the second works out the forces. A sweep may then add up their energy.

import stealing { Job, Options, Report, RunBatch, Sweep, SweepDriver, SweepInto, SweepJob }
import ./energy
import ./gravity { GroupPulls, Pull, pull_on_group }
import ./order { Order }
import ./star { Bounds, Star }
import ./tree { Group, Part, group_size }

const time_step: F32 = 0.05

// There's a part of the tree for each worker, up to this many. Every walk has to step through them.
const most_parts = 16

// What the tasks read. It only has `stars` or `tree` during a batch that needs them, as World says.
type Field { stars: List<Star> = [], order: Order = Order.new(), tree: List<Part> = [] }

type Chore = build(Size) | pull(Groups)

// A range of the groups of stars in one part. Nobody knows in advance what it will cost.
data Groups { part: Size, start: Size, end: Size }

Field is Job {
  Task = Chore

  fn run(self, _worker: Int, chore: Chore, spawn: fn(Chore)) {
    match chore {
      :build(number) => {
        var part = Results.exchange_part(number, Part.empty())
        part.rebuild(@stars, @order)
        _ = Results.exchange_part(number, part)
      }

      // It spawns the upper half of its range again and again, and keeps the first group for
      // itself. So the oldest tasks in a deque are the largest, and a thief takes those.
      :pull(groups) => {
        var end = groups.end
        while end - groups.start > 1 {
          middle = groups.start + (end - groups.start) / 2
          spawn(:pull(Groups { ..groups, start: middle, end }))
          end = middle
        }

        @pull_and_move(@tree[groups.part], groups.start)
      }
    }
  }
}

Field is SweepJob {
  Result = ()
  Share = F64

  fn work_out(self, _worker: Int, item: Int) -> ((), F64) { ((), energy.of_star(@stars[item])) }
  fn combine(self, earlier: F64, later: F64) -> F64 { earlier + later }
}

fn Field.pull_and_move(self, part: Part, group: Size) {
  started = Clock.monotonic()
  var stars = part.group(group)
  pulls = pull_on_group(@tree, stars)
  for lane, edit star in stars { move(edit star, pulls[lane]) }
  tally = Tally.of(stars, pulls, Clock.monotonic() - started)
  Results.store(part.start / group_size + group, stars, pulls, tally)
}

// One step of the leapfrog method, in which the velocities are half a step behind the positions.
fn move(edit star: Star, pull: Pull) {
  star.velocity = star.velocity.plus(pull.acceleration.times(time_step))
  star.position = star.position.plus(star.velocity.times(time_step))
}

// What's known of some groups once they've moved. It doesn't depend on the order they're added in.
data Tally {
  bounds: Bounds = Bounds {},
  fewest_interactions: u32 = u32.max_value(),
  most_interactions: u32 = 0,
  busy: Duration = 0s,
}

fn Tally.of(moved: Group, pulls: GroupPulls, busy: Duration) -> Tally {
  var tally = Tally { bounds: Bounds.around(moved), busy }
  for pull in pulls {
    tally.fewest_interactions = min(tally.fewest_interactions, pull.interactions)
    tally.most_interactions = max(tally.most_interactions, pull.interactions)
  }

  tally
}

fn Tally.add(edit self, other: Tally) {
  @bounds.add(other.bounds)
  @fewest_interactions = min(@fewest_interactions, other.fewest_interactions)
  @most_interactions = max(@most_interactions, other.most_interactions)
  @busy += other.busy
}

// What the tasks write. Each part and each group has its own place here, so the order in which the
// tasks finish makes no difference.
locked port Results = Sky { store, exchange, exchange_part }

type Sky {
  stars: List<Star> = [],
  tree: List<Part> = [],
  pulls: List<GroupPulls> = [],  // These are only kept for verifying.
  tally: Tally = Tally {},
}

fn Sky.store(edit self, group: Size, moved: Group, pulls: GroupPulls, tally: Tally) {
  // A group only writes to its own places.
  claim @stars.size == old @stars.size and @pulls.size == old @pulls.size
  claim every i, star in @stars {
    identical(star, if i / group_size == group { moved[i % group_size] } else { (old @stars)[i] })
  }

  claim every i, stored in @pulls {
    identical(stored, if i == group { pulls } else { (old @pulls)[i] })
  }

  first = group * group_size
  count = min(@stars.size - first, group_size)
  @stars[first..first + count].copy_from(moved[..count])
  if not @pulls.is_empty() { @pulls[group] = pulls }
  @tally.add(tally)
}

fn Sky.exchange(edit self, take other: Sky) -> Sky { replace(edit self, other) }

fn Sky.exchange_part(edit self, number: Size, take part: Part) -> Part {
  replace(edit @tree[number], part)
}

pub data Simulation {
  stars: List<Star>,
  steps: Size,
  // Whether to run it on one thread too, and compare the forces and energy.
  verifies: Bool = false,
  sweeps_energy: Bool = false,
}

// How something compares with a run on one thread.
pub type Verdict = unchecked | same | different

fn Verdict.of(is_same: Bool) -> Verdict {
  if is_same { :same } else { :different }
}

pub data Energy { kinetic: F64, verdict: Verdict = :unchecked }

pub data Step {
  report: Report,
  interactions: (u32, u32),  // the fewest and the most for any star
  busy: Duration,            // the time that all threads together spent on forces and moves
  batch_time: Duration,
  total_time: Duration,  // the batch of forces, and building the tree
  forces: Verdict = :unchecked,
  energy: Energy? = none,  // after the step's move
}

pub data Outcome { stars: List<Star>, steps: List<Step> }

pub fn Simulation.run(take self, options: Options) -> Outcome {
  require not @stars.is_empty()

  Simulation { stars, steps, verifies, sweeps_energy } = take self
  kept_groups = if verifies { stars.size.ceil_div(group_size) } else { 0 }
  pulls = List.filled(kept_groups, [Pull {}; group_size])
  tally = Tally { bounds: Bounds.around(stars) }
  parts = tree.parts_for(stars.size, min(options.workers, most_parts))

  // A driver can only read itself, so the stars reach it through the port, without a copy.
  with Results = Sky { stars, tree: parts, pulls, tally } {
    stealing.with_sweeping_pool(options, Stepper { steps, verifies, sweeps_energy })
  }
}

type Stepper { steps: Size, verifies: Bool, sweeps_energy: Bool = false }

Stepper is SweepDriver {
  Job = Field
  Result = Outcome

  fn drive(
    self,
    run_batch: RunBatch<Field>,
    sweep: Sweep<Field>,
    _sweep_into: SweepInto<Field>,
  ) -> Outcome {
    var world = World.new(Results.exchange(Sky {})), steps = List<Step>()
    var alone = if @verifies { copy world.sky.stars } else { [] }
    for _ in 0..@steps {
      var step = world.step(run_batch)
      if @sweeps_energy { step.energy = Energy { kinetic: world.sweep_energy(sweep) } }
      if @verifies { step.verify(world.sky.pulls, edit alone) }
      steps.push(step)
    }

    Outcome { stars: take world.sky.stars, steps }
  }
}

// What the driver keeps from one step to the next.
//
// Between batches, `sky` has both the stars and the tree. Tasks can only read `field`, so each
// batch borrows one of the two for that, and gives it back when it's over. Nothing is copied.
//
// | Batch          | Reads in `field` | Writes to `sky` |
// | `build_tree`   | the stars        | the tree        |
// | `move_stars`   | the tree         | the stars       |
// | `sweep_energy` | the stars        | nothing         |
type World {
  sky: Sky,
  field: Frozen<Field>,

  // Each batch's first tasks, which are one for each part of the tree.
  builds: List<Chore>,
  pulls: List<Chore>,
}

fn World.new(take sky: Sky) -> World {
  builds = List.filled_by(sky.tree.size, number => Chore.build(number))
  pulls = List.filled_by(sky.tree.size, part => {
    Chore.pull(Groups { part, start: 0, end: sky.tree[part].group_count() })
  })

  World { sky, field: Frozen.of(Field {}), builds, pulls }
}

fn World.step(edit self, run_batch: RunBatch<Field>) -> Step {
  started = Clock.monotonic()
  @build_tree(run_batch)
  built = Clock.monotonic()
  report = @move_stars(run_batch)
  ended = Clock.monotonic()
  Step {
    report,
    interactions: (@sky.tally.fewest_interactions, @sky.tally.most_interactions),
    busy: @sky.tally.busy,
    batch_time: ended - built,
    total_time: ended - started,
  }
}

fn World.build_tree(edit self, run_batch: RunBatch<Field>) {
  @field.edit_value(field => field.order.sort(@sky.stars, @sky.tally.bounds))
  @swap_stars()
  _ = lend(edit @sky, () => run_batch(@field, @builds))
  @swap_stars()
  tree.join(edit @sky.tree)
}

// The tree has all there is to know of the stars, so the tasks can write over them.
fn World.move_stars(edit self, run_batch: RunBatch<Field>) -> Report {
  @sky.tally = Tally {}
  @swap_tree()
  report = lend(edit @sky, () => run_batch(@field, @pulls))
  @swap_tree()
  report
}

fn World.sweep_energy(edit self, sweep: Sweep<Field>) -> F64 {
  @swap_stars()
  swept = sweep(@field, @field.stars.size, energy.stars_per_piece) catch refusal {
    panic("the sweep of the stars was refused: {refusal}")
  }

  @swap_stars()
  swept.total else panic("a simulation has no stars")
}

fn World.swap_stars(edit self) {
  @field.edit_value(field => swap(edit field.stars, edit @sky.stars))
}

fn World.swap_tree(edit self) {
  @field.edit_value(field => swap(edit field.tree, edit @sky.tree))
}

// Lets the tasks of a batch write to `sky`.
fn lend(edit sky: Sky, batch: fn() -> Report) -> Report {
  _ = Results.exchange(replace(edit sky, Sky {}))
  report = batch()
  sky = Results.exchange(Sky {})
  report
}

// Takes the same step with the stars that are `alone`, and compares the forces and any energy.
fn Step.verify(edit self, pulls: [GroupPulls], edit alone: List<Star>) {
  @forces = Verdict.of(have_same_bits(pulls, step_alone(edit alone)))
  if edit @energy is some(measured) {
    measured.verdict = Verdict.of(measured.kinetic.bits() == energy.total_alone(alone).bits())
  }
}

// Takes a step on this thread alone, and returns the pulls. It has its own stars, order and tree,
// so nothing that the workers get wrong can reach it.
fn step_alone(edit stars: List<Star>) -> List<GroupPulls> {
  var order = Order.new(), parts = tree.parts_for(stars.size, 1)
  order.sort(stars, Bounds.around(stars))
  parts[0].rebuild(stars, order)
  tree.join(edit parts)

  groups = List.filled_by(parts[0].group_count(), number => parts[0].group(number))
  pulls = groups.map(group => pull_on_group(parts, group))
  for place, edit star in stars {
    star = groups[place / group_size][place % group_size]
    move(edit star, pulls[place / group_size][place % group_size])
  }

  pulls
}

fn have_same_bits(a: [GroupPulls], b: [GroupPulls]) -> Bool {
  a.flat_map(group => group.map(bits_of)) == b.flat_map(group => group.map(bits_of))
}

fn bits_of(pull: Pull) -> [u32; 4] {
  a = pull.acceleration
  [a.x.bits(), a.y.bits(), a.z.bits(), pull.interactions]
}
