import random
import ./plain { plain_pull }
import ./star { Star }
import ./trees { all_groups, all_nodes, tree_of }

// Newton's law for every star, with no tree.
fn direct_sum(stars: [Star], position: Vector) -> Vector {
  var sum = Vector {}
  for star in stars {
    d = star.position.minus(position)
    sum = sum.plus(d.times(star.mass * (d.length_squared() + softening * softening).pow(-1.5)))
  }

  sum
}

// A crowded core with a few stragglers.
fn cluster(seed: u64, count: Size) -> List<Star> {
  var rng = random.new(seed)
  List.filled_by(count, _ => {
    offset = Vector { x: F32(rng.normal()), y: F32(rng.normal()), z: F32(rng.normal()) }
    Star { position: offset.times(F32(rng.normal().exp())), mass: F32(0.5 + rng.float()) }
  })
}

// Returns the stars in their tree's order, with the tree's nodes and the pull on each star.
fn all_pulls(given: [Star], part_count: Size) -> (List<Star>, List<Node>, List<Pull>) {
  parts = tree_of(given, part_count)
  var stars = List<Star>(), pulls = List<Pull>()
  for group in all_groups(parts) {
    stars.extend(group)
    pulls.extend(pull_on_group(parts, group))
  }

  stars.truncate(given.size)
  pulls.truncate(given.size)
  (stars, all_nodes(parts), pulls)
}

type FewStars = Int where 0 <= it <= 70

test "a star in a group gets exactly the pull that it would alone" (seed: u64, count: FewStars) {
  (stars, nodes, pulls) = all_pulls(cluster(seed, count), each(1, 4))
  expect pulls == stars.map(star => plain_pull(nodes, star.position))
}

test "each star of a deep tree in many parts gets exactly the pull that it would alone" {
  (stars, nodes, pulls) = all_pulls(cluster(2, 600), 16)
  expect pulls == stars.map(star => plain_pull(nodes, star.position))
}

test "the tree is within 2% of the direct sum on average, for less than half of the work" {
  var error: F32 = 0.0, interactions = 0
  (stars, _, pulls) = all_pulls(cluster(1, 1000), 4)
  for i, pull in pulls {
    exact = direct_sum(stars, stars[i].position)
    error += pull.acceleration.minus(exact).length() / exact.length()
    interactions += pull.interactions
  }

  expect error / 1000.0 < 0.02
  expect interactions < 1000 * 1000 / 2
}
