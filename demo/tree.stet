// A Barnes-Hut octree. From far enough away, a cell of stars pulls like one mass at its center.

import ./order { Order }
import ./star { Bounds, Star, Vector }

// A cell stands in for its stars once it's at least twice as far away as its farthest corner is
// from its center of mass. This must stay below 1, or a star could be pulled by its own cell.
const opening_angle: F32 = 0.5

// A cell with this many stars or fewer isn't divided.
const leaf_size = 8

// A cell or a single star. The tree is a list of these, with each cell just before its contents, so
// a walk needs no stack: it goes on to the next node to open a cell, and to `after` to pass over
// it.
pub data Node {
  center: Vector,
  mass: F32,
  // A star that's any nearer has to open the cell. It's 0 for a star.
  opening_distance_squared: F32,
  after: u32,
}

// Returns the stars' tree, and sorts them into its order, in which neighbors in the list are near
// each other in space.
pub fn build(edit stars: List<Star>) -> List<Node> {
  var nodes = List<Node>()
  if stars.is_empty() { return nodes }
  var order = Order.new()
  order.sort(stars, Bounds.around(stars))
  stars = List.filled_by(stars.size, position => stars[order.index_at(position)])
  nodes.reserve(2 * stars.size)
  _ = add_cell(edit nodes, stars, order.levels)
  nodes
}

// What a cell needs to know of its stars. `moment` is the sum of their positions times their
// masses.
data Summary { mass: F32, moment: Vector, low: Vector, high: Vector }

fn Summary.add(edit self, other: Summary) {
  @mass += other.mass
  @moment = @moment.plus(other.moment)
  @low = @low.lower(other.low)
  @high = @high.upper(other.high)
}

// Adds the smallest cell that holds these stars, and everything inside it.
// allow(may-not-terminate): each level is lower than the last.
fn add_cell(edit nodes: List<Node>, stars: [Star], levels: [u8]) -> Summary {
  require stars.size == levels.size + 1

  if stars.size == 1 { return add_star(edit nodes, stars[0]) }
  at = nodes.size
  nodes.push(Node { center: Vector {}, mass: 0.0, opening_distance_squared: 0.0, after: 0 })

  var total = Summary {
    mass: 0.0,
    moment: Vector {},
    low: stars[0].position,
    high: stars[0].position,
  }

  level = if stars.size <= leaf_size { 0 } else { levels.max() else 0 }
  if level == 0 {
    for star in stars { total.add(add_star(edit nodes, star)) }
  } else {
    var start = 0
    while start < stars.size {
      last = start + levels[start..].find_or_end(level)
      total.add(add_cell(edit nodes, stars[start..last + 1], levels[start..last]))
      start = last + 1
    }
  }

  center = total.moment.times(1.0 / total.mass)
  corner = total.high.minus(center).upper(center.minus(total.low))
  opening_distance_squared = corner.length_squared() / (opening_angle * opening_angle)
  nodes[at] = Node { center, mass: total.mass, opening_distance_squared, after: u32(nodes.size) }
  total
}

fn add_star(edit nodes: List<Node>, star: Star) -> Summary {
  Star { position, mass, .. } = star
  nodes.push(Node {
    center: position,
    mass,
    opening_distance_squared: 0.0,
    after: u32(nodes.size + 1),
  })

  Summary { mass, moment: position.times(mass), low: position, high: position }
}
