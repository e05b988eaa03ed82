// A Barnes-Hut octree. From far enough away, a cell of stars pulls like one mass at its center.

import ./order { Order }
import ./star { Bounds, Star, Vector }

// A cell stands in for its stars once it's at least twice as far away as its farthest corner is
// from its center of mass. This must stay below 1, or a star could be pulled by its own cell.
const opening_angle: F32 = 0.5

// A cell with this many stars or fewer isn't divided.
const leaf_size = 8

// A cell or a single star. The tree is a list of these, with each cell just before its contents, so
// a walk needs no stack: it goes on to the next node to open a cell, and to `after` to pass over
// it.
pub data Node {
  center: Vector,
  mass: F32,
  // A star that's any nearer has to open the cell. It's 0 for a star.
  opening_distance_squared: F32,
  after: u32,
}

// Stars that are next to each other in the tree's order, and so near each other in space. A short
// last group repeats its last star.
pub const group_size = 16
pub type Group = [Star; group_size]

// A tree holds all there is to know of its stars, and keeps its lists from one step to the next.
pub type Tree {
  pub readonly nodes: List<Node> = [],
  velocities: List<Vector> = [],  // in the tree's order
  group_starts: List<u32> = [],   // the node of each group's first star
  order: Order = Order.new(),
}

pub fn Tree.new() -> Tree { Tree {} }

pub fn Tree.star_count(self) -> Size { @velocities.size }
pub fn Tree.group_count(self) -> Size { @group_starts.size }

pub fn Tree.group(self, number: Size) -> Group {
  first = number * group_size
  last = min(@star_count() - first, group_size) - 1

  // A cell's index is written over by the next node's, which saves a branch that's hard to guess.
  var places = [0; group_size], lane = 0, at = Int(@group_starts[number])
  while lane <= last {
    places[lane] = at
    lane += Int(@nodes[at].after == at + 1)
    at += 1
  }

  var stars = [Star { position: Vector {}, mass: 0.0 }; group_size]
  for i, edit star in stars {
    node = @nodes[places[min(i, last)]]
    star = Star {
      position: node.center,
      velocity: @velocities[first + min(i, last)],
      mass: node.mass,
    }
  }

  stars
}

// Makes this the tree of `stars`. `bounds` has to be the smallest box around them.
pub fn Tree.rebuild(edit self, stars: [Star], bounds: Bounds) {
  @nodes.clear()
  @velocities.clear()
  @group_starts.clear()
  if stars.is_empty() { return }
  @nodes.reserve(2 * stars.size)
  @velocities.reserve(stars.size)
  @order.sort(stars, bounds)
  _ = @add_cell(stars, 0, stars.size)
}

// What a cell needs to know of its stars. `moment` is the sum of their positions times their
// masses.
data Summary { mass: F32 = 0.0, moment: Vector = Vector {}, bounds: Bounds = Bounds {} }

inline fn Summary.add(edit self, other: Summary) {
  @mass += other.mass
  @moment = @moment.plus(other.moment)
  @bounds.add(other.bounds)
}

// Adds the smallest cell that holds this part of the order, and everything inside it.
// allow(may-not-terminate): each level is lower than the last.
fn Tree.add_cell(edit self, stars: [Star], start: Size, end: Size) -> Summary {
  require start < end

  if end - start == 1 { return @add_star(stars, start) }
  at = @nodes.size
  @nodes.push(Node { center: Vector {}, mass: 0.0, opening_distance_squared: 0.0, after: 0 })

  var total = Summary {}
  level = if end - start <= leaf_size { 0 } else { @order.levels[start..end - 1].max() else 0 }
  if level == 0 {
    for position in start..end { total.add(@add_star(stars, position)) }
  } else {
    var next = start
    while next < end {
      child_end = next + @order.levels[next..end - 1].find_or_end(level) + 1
      total.add(@add_cell(stars, next, child_end))
      next = child_end
    }
  }

  center = total.moment.times(1.0 / total.mass)
  corner = total.bounds.high.minus(center).upper(center.minus(total.bounds.low))
  opening_distance_squared = corner.length_squared() / (opening_angle * opening_angle)
  @nodes[at] = Node { center, mass: total.mass, opening_distance_squared, after: u32(@nodes.size) }
  total
}

inline fn Tree.add_star(edit self, stars: [Star], place: Size) -> Summary {
  Star { position, velocity, mass } = stars[@order.index_at(place)]
  if place % group_size == 0 { @group_starts.push(u32(@nodes.size)) }
  @velocities.push(velocity)
  @nodes.push(Node {
    center: position,
    mass,
    opening_distance_squared: 0.0,
    after: u32(@nodes.size + 1),
  })

  Summary { mass, moment: position.times(mass), bounds: Bounds { low: position, high: position } }
}
