import random
import ./tree

// The usual walk, for one star.
fn plain_pull(nodes: [Node], position: Vector) -> Pull {
  var sum = Vector {}, interactions: u32 = 0, at = 0
  while at < nodes.size {
    node = nodes[at]
    d = node.center.minus(position)
    distance_squared = d.x.mul_add(d.x, d.y.mul_add(d.y, d.z * d.z))
    if distance_squared < node.opening_distance_squared {
      at += 1
      continue
    }

    softened = distance_squared + softening * softening
    strength = node.mass / (softened * softened.sqrt())
    sum = Vector {
      x: d.x.mul_add(strength, sum.x),
      y: d.y.mul_add(strength, sum.y),
      z: d.z.mul_add(strength, sum.z),
    }

    interactions += 1
    at = node.after
  }

  Pull { acceleration: sum, interactions }
}

// Newton's law for every star, with no tree.
fn direct_sum(stars: [Star], position: Vector) -> Vector {
  var sum = Vector {}
  for star in stars {
    d = star.position.minus(position)
    sum = sum.plus(d.times(star.mass * (d.length_squared() + softening * softening).pow(-1.5)))
  }

  sum
}

// A crowded core with a few stragglers.
fn cluster(seed: u64, count: Size) -> List<Star> {
  var rng = random.new(seed)
  List.filled_by(count, _ => {
    offset = Vector { x: F32(rng.normal()), y: F32(rng.normal()), z: F32(rng.normal()) }
    Star { position: offset.times(F32(rng.normal().exp())), mass: F32(0.5 + rng.float()) }
  })
}

fn all_pulls(nodes: [Node], stars: [Star]) -> List<Pull> {
  var pulls = List<Pull>()
  for group in 0..group_count(stars) { pulls.extend(pull_on_group(nodes, stars, group)) }
  pulls.truncate(stars.size)
  pulls
}

type FewStars = Int where 0 <= it <= 70

test "a star in a group gets exactly the pull that it would alone" (seed: u64, count: FewStars) {
  var stars = cluster(seed, count)
  nodes = tree.build(edit stars)
  expect all_pulls(nodes, stars) == stars.map(star => plain_pull(nodes, star.position))
}

test "the tree is within 2% of the direct sum on average, for less than half of the work" {
  var stars = cluster(1, 1000), error: F32 = 0.0, interactions = 0
  nodes = tree.build(edit stars)
  for i, pull in all_pulls(nodes, stars) {
    exact = direct_sum(stars, stars[i].position)
    error += pull.acceleration.minus(exact).length() / exact.length()
    interactions += pull.interactions
  }

  expect error / 1000.0 < 0.02
  expect interactions < 1000 * 1000 / 2
}
