import ./galaxies
import ./plain { plain_pull, plain_tree }
import ./star { Vector }

// The same steps in a plain loop, with no scheduler.
fn plain_run(start: [Star], steps: Int) -> List<Star> {
  var stars = copy start
  for _ in 0..steps {
    nodes = plain_tree(edit stars)
    for edit star in stars {
      star.velocity = star.velocity.plus(plain_pull(nodes, star.position).acceleration.times(0.05))
      star.position = star.position.plus(star.velocity.times(0.05))
    }
  }

  stars
}

test "the stars end up exactly where one thread puts them, however the threads interleave" {
  stars = galaxies.about_to_collide(70)
  options = Options { workers: 3, capacity: each(1, 256) }
  outcome = simulate(only: [], () => Simulation { stars, steps: 2 }.run(options))
  expect outcome.stars == plain_run(stars, 2)
  expect outcome.steps.all(step => step.report.tasks_run() == 5)
}

test "the run that verifies takes the plain loop's steps" {
  start = galaxies.about_to_collide(each(1, 16, 70))
  var stars = copy start
  for _ in 0..2 { _ = step_alone(edit stars) }
  expect stars == plain_run(start, 2)
}

test "verifying notices a force that's off by one bit" {
  var stars = galaxies.about_to_collide(40)
  expected = step_alone(edit stars)
  var pulls = copy expected
  expect have_same_bits(pulls, expected)
  edit z = pulls[2][7].acceleration.z
  z = F32.from_bits(z.bits() ^ 1)
  expect not have_same_bits(pulls, expected)
}

test "verifying notices if the workers build a different tree" {
  stars = galaxies.about_to_collide(70)
  (is_wrong, verdict) = each((false, Verdict.same), (true, Verdict.different))

  // In a box that's too large, the stars fall into other cells.
  var bounds = Bounds.around(stars)
  if is_wrong { bounds.low.x -= 7.0 }
  pulls = List.filled(5, [Pull {}; group_size])
  with Results = Sky { stars, tree: tree.parts_for(70, 3), pulls, tally: Tally { bounds } } {
    stepper = Stepper { steps: 2, verifies: true, sweeps_energy: true }
    outcome = stealing.with_sweeping_pool(Options { workers: 3 }, stepper)
    expect outcome.steps.map(step => step.forces) == [verdict, verdict]
    expect outcome.steps.all(step => step.energy?.verdict == verdict)
  }
}

test "the energy is half of each star's mass times its speed squared, after the move" {
  set_time_limit(120s)
  stars = galaxies.about_to_collide(5000)
  outcome = Simulation { stars, steps: 3, sweeps_energy: true }.run(Options { workers: 3 })
  var alone = copy stars
  for step in outcome.steps {
    _ = step_alone(edit alone)
    expected = alone.sum(star => F64(star.mass) * F64(star.velocity.length()).powi(2) / 2.0)
    expect step.energy is some(measured) and (measured.kinetic / expected - 1.0).abs() < 1e-6
  }

  expect outcome.stars == alone
  expect outcome.steps.all(step => step.forces == :unchecked and step.energy?.verdict == :unchecked)
}

test "a planet goes around its sun in the time that Kepler gave" {
  sun = Star { position: Vector {}, mass: 4.0 }
  planet = Star { position: Vector { x: 4.0 }, velocity: Vector { y: 1.0 }, mass: 0.0001 }

  // Half an orbit takes 4 pi.
  outcome = Simulation { stars: [sun, planet], steps: 251 }.run(Options { workers: 2 })
  expect outcome.stars.any(star => star.position.minus(Vector { x: -4.0 }).length() < 0.15)
}

test "the busiest star takes several times the work of a straggler" {
  outcome =
    Simulation { stars: galaxies.about_to_collide(1000), steps: 1 }.run(Options { workers: 2 })
  (fewest, most) = outcome.steps[0].interactions
  expect most > 5 * fewest
}
