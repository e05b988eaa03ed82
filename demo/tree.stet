// A Barnes-Hut octree. From far enough away, a cell of stars pulls like one mass at its center.
//
// The tree is a list of nodes, which is cut into parts so that several threads can build it. Each
// part is rebuilt by itself, and `join` then fills in the few cells that cross a cut.

import ./order { Order }
import ./star { Bounds, Star, Vector }

// A cell stands in for its stars once it's at least twice as far away as its farthest corner is
// from its center of mass. This must stay below 1, or a star could be pulled by its own cell.
const opening_angle: F32 = 0.5

// A cell with this many stars or fewer isn't divided.
const leaf_size = 8

// A cell or a single star. The tree is a list of these, with each cell just before its contents, so
// a walk needs no stack: it goes on to the next node to open a cell, and to `after` to pass over
// it.
pub data Node {
  center: Vector,
  mass: F32,
  // A star that's any nearer has to open the cell. It's 0 for a star.
  opening_distance_squared: F32,
  after: u32,  // This counts from the start of the node's own part, and may lie in a later one.
}

// Stars that are next to each other in the tree's order, and so near each other in space. A short
// last group repeats its last star.
pub const group_size = 16
pub type Group = [Star; group_size]

// The nodes for a run of whole groups. It holds all there is to know of their stars, and keeps its
// lists from one step to the next.
pub type Part {
  pub readonly start: Size = 0,  // how many stars are in the earlier parts
  end: Size = 0,
  pub readonly nodes: List<Node> = [],
  velocities: List<Vector> = [],
  group_starts: List<u32> = [],  // the node of each group's first star
  seams: List<Seam> = [],
} where start <= end

// What a part knows of the cells that cross a cut, in the order of its nodes.
type Seam =
  | opens(Size)     // Such a cell is this node.
  | holds(Summary)  // The innermost open one has this child, which crosses no cut.
  | closes(Size)    // The innermost open one ends before this node.

pub fn Part.empty() -> Part { Part {} }

// Divides the stars evenly among `count` parts, or fewer if there aren't that many groups.
pub fn parts_for(stars: Size, count: Size) -> List<Part> {
  require count > 0

  // Each star is in just one part, and no cut falls inside a group.
  claim result.size == min(count, stars.ceil_div(group_size))
  claim if stars > 0 {
    result[0].start == 0 and result[result.size - 1].end == stars
  }

  claim every i in 1..result.size { result[i].start == result[i - 1].end }
  claim every part in result { part.start % group_size == 0 and part.start < part.end }

  groups = stars.ceil_div(group_size)
  parts = min(count, groups)
  List.filled_by(parts, i => Part {
    start: groups * i / parts * group_size,
    end: min(groups * (i + 1) / parts * group_size, stars),
  })
}

pub fn Part.group_count(self) -> Size { (@end - @start).ceil_div(group_size) }

pub fn Part.group(self, number: Size) -> Group {
  first = number * group_size
  last = min(@velocities.size - first, group_size) - 1

  // A cell's index is written over by the next node's, which saves a branch that's hard to guess.
  var places = [0; group_size], lane = 0, at = Int(@group_starts[number])
  while lane <= last {
    places[lane] = at
    lane += Int(@nodes[at].after == at + 1)
    at += 1
  }

  var stars = [Star { position: Vector {}, mass: 0.0 }; group_size]
  for i, edit star in stars {
    node = @nodes[places[min(i, last)]]
    velocity = @velocities[first + min(i, last)]
    star = Star { position: node.center, velocity, mass: node.mass }
  }

  stars
}

// Makes this its part of the tree of `stars`, which `order` has sorted.
pub fn Part.rebuild(edit self, stars: [Star], order: Order) {
  @nodes.clear()
  @velocities.clear()
  @group_starts.clear()
  @seams.clear()
  @nodes.reserve(2 * (@end - @start))
  @velocities.reserve(@end - @start)
  @add_overlap(stars, order, 0, stars.size)
}

// Finishes the tree, once each of its parts has been rebuilt.
pub fn join(edit parts: [Part]) {
  var open = List<OpenCell>(), offset: Size = 0
  for number in 0..parts.size {
    for seam in copy parts[number].seams {
      finished = match seam {
        :opens(at) => {
          open.push(OpenCell { part: number, offset, at })
          continue
        }
        :holds(child) => child
        :closes(end) => {
          cell = open.pop() else panic("a cell closed that hadn't opened")
          parts[cell.part].nodes[cell.at] = cell.total.to_node(offset + end - cell.offset)
          cell.total
        }
      }

      if not open.is_empty() { open[open.size - 1].total.add(finished) }
    }

    offset += parts[number].nodes.size
  }
}

// `offset` is how many nodes are in the parts before the cell's.
data OpenCell { part: Size, offset: Size, at: Size, total: Summary = Summary {} }

// What a cell needs to know of its stars. `moment` is the sum of their positions times their
// masses.
data Summary { mass: F32 = 0.0, moment: Vector = Vector {}, bounds: Bounds = Bounds {} }

inline fn Summary.add(edit self, other: Summary) {
  @mass += other.mass
  @moment = @moment.plus(other.moment)
  @bounds.add(other.bounds)
}

inline fn Summary.to_node(self, after: Size) -> Node {
  center = @moment.times(1.0 / @mass)
  corner = @bounds.high.minus(center).upper(center.minus(@bounds.low))
  opening_distance_squared = corner.length_squared() / (opening_angle * opening_angle)
  Node { center, mass: @mass, opening_distance_squared, after: u32(after) }
}

const blank = Node { center: Vector {}, mass: 0.0, opening_distance_squared: 0.0, after: 0 }

// Adds whatever belongs to this part, of the cell that holds a run of the order.
// allow(may-not-terminate): each level is lower than the last.
fn Part.add_overlap(edit self, stars: [Star], order: Order, start: Size, end: Size) {
  if end <= @start or start >= @end { return }
  if @start <= start and end <= @end {
    return @seams.push(:holds(@add_cell(stars, order, start, end)))
  }

  if start >= @start {
    @seams.push(:opens(@nodes.size))
    @nodes.push(blank)
  }

  each_child(order, start, end, (from, to) => @add_overlap(stars, order, from, to))
  if end <= @end { @seams.push(:closes(@nodes.size)) }
}

// Adds the smallest cell that holds a run of the order, and everything inside it.
// allow(may-not-terminate): each level is lower than the last.
fn Part.add_cell(edit self, stars: [Star], order: Order, start: Size, end: Size) -> Summary {
  if end - start == 1 { return @add_star(stars, order, start) }
  at = @nodes.size
  @nodes.push(blank)
  var total = Summary {}
  if end - start <= leaf_size {
    for place in start..end { total.add(@add_star(stars, order, place)) }
  } else {
    each_child(order, start, end, (from, to) => total.add(@add_cell(stars, order, from, to)))
  }

  @nodes[at] = total.to_node(@nodes.size)
  total
}

// Passes on the run of the order that's in each of a cell's children.
inline fn each_child(order: Order, start: Size, end: Size, visit: fn(Size, Size)) {
  level = if end - start <= leaf_size { 0 } else { order.levels[start..end - 1].max() else 0 }
  var from = start
  while from < end {
    to = from + 1 + if level == 0 { 0 } else { order.levels[from..end - 1].find_or_end(level) }
    visit(from, to)
    from = to
  }
}

inline fn Part.add_star(edit self, stars: [Star], order: Order, place: Size) -> Summary {
  // The stars are in the last step's order, and other threads wrote many of them.
  if place + 32 < @end { stars.prefetch(order.index_at(place + 32)) }

  Star { position, velocity, mass } = stars[order.index_at(place)]
  if place % group_size == 0 { @group_starts.push(u32(@nodes.size)) }
  @velocities.push(velocity)
  @nodes.push(Node { ..blank, center: position, mass, after: u32(@nodes.size + 1) })
  Summary { mass, moment: position.times(mass), bounds: Bounds { low: position, high: position } }
}
