// The plain ways to build the tree and to walk it, which the fast ones have to match bit for bit.
// They repeat some of that code on purpose, so that one slip can't change both.

import ./gravity { Pull, softening }
import ./star { Star, Vector }
import ./tree { Node }

const opening_angle: F32 = 0.5
const leaf_size = 8
const grid_bits = 21

// Returns the stars' tree, and sorts them into its order, in which neighbors in the list are near
// each other in space.
pub fn plain_tree(edit stars: List<Star>) -> List<Node> {
  var nodes = List<Node>()
  if stars.is_empty() { return nodes }
  keys = sort_by_place(edit stars)
  nodes.reserve(2 * stars.size)
  _ = add_cell(edit nodes, stars, keys)
  nodes
}

// Sorts the stars along a Z-order curve, and returns their keys. Each three bits of a key say which
// eighth of a cell the star is in, so the stars of any cell end up together.
fn sort_by_place(edit stars: List<Star>) -> List<Int> {
  var low = stars[0].position, high = low
  for star in stars {
    (low, high) = (lower(low, star.position), upper(high, star.position))
  }

  extent = high.minus(low)
  scale = F32(1 << grid_bits) / max(extent.x, max(extent.y, extent.z))

  var order =
    List.filled_by(stars.size, i => (key_of(stars[i].position.minus(low).times(scale)), i))
  order.sort_by_int(((key, _)) => key)
  stars = order.map(((_, i)) => stars[i])
  order.map(((key, _)) => key)
}

fn key_of(on_grid: Vector) -> Int {
  Int(spread(on_grid.x) | (spread(on_grid.y) << 1) | (spread(on_grid.z) << 2))
}

// Rounds a coordinate down to the grid, and puts two zero bits between each of its bits. The clamp
// is for the stars on the grid's far edge.
fn spread(coordinate: F32) -> u64 {
  var bits = u64(coordinate.to_int_clamped(0, (1 << grid_bits) - 1))
  bits = (bits | (bits <<% 32)) & 0x001f_0000_0000_ffff
  bits = (bits | (bits <<% 16)) & 0x001f_0000_ff00_00ff
  bits = (bits | (bits <<% 8)) & 0x100f_00f0_0f00_f00f
  bits = (bits | (bits <<% 4)) & 0x10c3_0c30_c30c_30c3
  (bits | (bits <<% 2)) & 0x1249_2492_4924_9249
}

// What a cell needs to know of its stars. `moment` is the sum of their positions times their
// masses.
data Summary { mass: F32, moment: Vector, low: Vector, high: Vector }

fn Summary.add(edit self, other: Summary) {
  @mass += other.mass
  @moment = @moment.plus(other.moment)
  @low = lower(@low, other.low)
  @high = upper(@high, other.high)
}

// Adds the smallest cell that holds these stars, and everything inside it.
// allow(may-not-terminate): each level uses up at least three of the keys' 63 bits.
fn add_cell(edit nodes: List<Node>, stars: [Star], keys: [Int]) -> Summary {
  require stars.size == keys.size, stars.size > 0

  if stars.size == 1 { return add_star(edit nodes, stars[0]) }
  at = nodes.size
  nodes.push(Node { center: Vector {}, mass: 0.0, opening_distance_squared: 0.0, after: 0 })

  var total = Summary {
    mass: 0.0,
    moment: Vector {},
    low: stars[0].position,
    high: stars[0].position,
  }

  differing_bits = u64(keys[0] ^ keys[keys.size - 1]).bit_width()
  if stars.size <= leaf_size or differing_bits == 0 {
    for star in stars { total.add(add_star(edit nodes, star)) }
  } else {
    shift = (differing_bits - 1) / 3 * 3
    var start = 0
    while start < keys.size {
      eighth = keys[start] >> shift
      end = start + keys[start..].partition_point(key => key >> shift == eighth)
      total.add(add_cell(edit nodes, stars[start..end], keys[start..end]))
      start = end
    }
  }

  center = total.moment.times(1.0 / total.mass)
  corner = upper(total.high.minus(center), center.minus(total.low))
  opening_distance_squared = corner.length_squared() / (opening_angle * opening_angle)
  nodes[at] = Node { center, mass: total.mass, opening_distance_squared, after: u32(nodes.size) }
  total
}

fn add_star(edit nodes: List<Node>, star: Star) -> Summary {
  Star { position, mass, .. } = star
  nodes.push(Node {
    center: position,
    mass,
    opening_distance_squared: 0.0,
    after: u32(nodes.size + 1),
  })

  Summary { mass, moment: position.times(mass), low: position, high: position }
}

fn lower(a: Vector, b: Vector) -> Vector {
  Vector { x: min(a.x, b.x), y: min(a.y, b.y), z: min(a.z, b.z) }
}

fn upper(a: Vector, b: Vector) -> Vector {
  Vector { x: max(a.x, b.x), y: max(a.y, b.y), z: max(a.z, b.z) }
}

// The usual walk, for one star.
pub fn plain_pull(nodes: [Node], position: Vector) -> Pull {
  var sum = Vector {}, interactions: u32 = 0, at = 0
  while at < nodes.size {
    node = nodes[at]
    d = node.center.minus(position)
    distance_squared = d.x.mul_add(d.x, d.y.mul_add(d.y, d.z * d.z))
    if distance_squared < node.opening_distance_squared {
      at += 1
      continue
    }

    softened = distance_squared + softening * softening
    strength = node.mass / (softened * softened.sqrt())
    sum = Vector {
      x: d.x.mul_add(strength, sum.x),
      y: d.y.mul_add(strength, sum.y),
      z: d.z.mul_add(strength, sum.z),
    }

    interactions += 1
    at = node.after
  }

  Pull { acceleration: sum, interactions }
}
