// Works out the pull on a group of stars, by walking the tree for all of them at once.

import masks
import ./star { Vector }
import ./tree { Group, Node, Part, group_size }

// Stars that are closer than this pull less, and not more, so that a near miss in a long step
// doesn't fling them out.
pub const softening: F32 = 0.1

// `interactions` counts the cells and stars that were added up, which is how much work it took.
pub data Pull { acceleration: Vector = Vector {}, interactions: u32 = 0 }

pub type GroupPulls = [Pull; group_size]

type Row = [F32; group_size]

// Returns the pull on each star of a group, with one star in each vector lane.
//
// The group opens a cell if any of its stars has to, and the others sit out until the walk has left
// that cell. So each star adds up just what it would on its own, in the same order, and gets the
// same bits whichever stars it's grouped with and whichever thread runs it.
//
// The square roots and divisions take nearly all of the time. So a star that sits out keeps the
// cell in its lane, and shares them with the node inside at which the others stop.
pub simd fn pull_on_group(tree: [Part], stars: Group) -> GroupPulls {
  var own = Vectors {}, sum = Vectors {}
  var rejoins_at = [u32(0); group_size], interactions = [u32(0); group_size]
  for lane, star in stars {
    (own.x[lane], own.y[lane], own.z[lane]) = (star.position.x, star.position.y, star.position.z)
  }

  var at: Size = 0
  for part in tree {
    nodes = part.nodes[..]
    while at < nodes.size {
      var sources = Sources.at(nodes[at], own), after = nodes[at].after
      walking = masks.bitmask_x16(lane => rejoins_at[lane] < after)
      var near = walking & sources.nearer_than(nodes[at].opening_distance_squared)

      // The processor guesses this branch, and goes on to the next nodes without waiting for it.
      while near != 0 {
        for lane, edit rejoin in rejoins_at {
          rejoin = if has(near, lane) { rejoin } else { max(rejoin, after) }
        }

        at += 1
        after = nodes[at].after
        sources.replace(near, Sources.at(nodes[at], own))
        near &= sources.nearer_than(nodes[at].opening_distance_squared)
      }

      sources.add_pulls(walking, edit sum)

      // This can't wrap, as it doesn't pass the number of nodes.
      for lane, edit count in interactions {
        count = if has(walking, lane) { count +% 1 } else { count }
      }

      at = after
    }

    // Both of these count from the start of the part.
    size = u32(nodes.size)
    at -= nodes.size
    for edit rejoin in rejoins_at { rejoin = max(rejoin, size) - size }
  }

  var pulls = [Pull {}; group_size]
  for lane, edit pull in pulls {
    acceleration = Vector { x: sum.x[lane], y: sum.y[lane], z: sum.z[lane] }
    pull = Pull { acceleration, interactions: interactions[lane] }
  }

  pulls
}

inline fn has(mask: u16, lane: masks.Lane16) -> Bool { (u32(mask) >> lane) & 1 != 0 }

// A vector for each lane.
data Vectors { x: Row = [0.0; group_size], y: Row = [0.0; group_size], z: Row = [0.0; group_size] }

inline fn Vectors.replace(edit self, lanes: u16, other: Vectors) {
  blend(edit @x, lanes, other.x)
  blend(edit @y, lanes, other.y)
  blend(edit @z, lanes, other.z)
}

// The node that's about to pull on each lane's star, as that star sees it.
data Sources { offset: Vectors, distance_squared: Row, mass: Row }

inline fn Sources.at(node: Node, stars: Vectors) -> Sources {
  var offset = Vectors {}, distance_squared = [F32(0); group_size]
  for lane in 0..group_size {
    x = node.center.x - stars.x[lane]
    y = node.center.y - stars.y[lane]
    z = node.center.z - stars.z[lane]
    (offset.x[lane], offset.y[lane], offset.z[lane]) = (x, y, z)
    distance_squared[lane] = x.mul_add(x, y.mul_add(y, z * z))
  }

  Sources { offset, distance_squared, mass: [node.mass; group_size] }
}

inline fn Sources.nearer_than(self, distance_squared: F32) -> u16 {
  masks.bitmask_x16(lane => @distance_squared[lane] < distance_squared)
}

inline fn Sources.replace(edit self, lanes: u16, other: Sources) {
  @offset.replace(lanes, other.offset)
  blend(edit @distance_squared, lanes, other.distance_squared)
  blend(edit @mass, lanes, other.mass)
}

inline fn Sources.add_pulls(self, lanes: u16, edit sum: Vectors) {
  var added = Vectors {}
  for lane in 0..group_size {
    softened = @distance_squared[lane] + softening * softening
    strength = @mass[lane] / (softened * softened.sqrt())
    added.x[lane] = @offset.x[lane].mul_add(strength, sum.x[lane])
    added.y[lane] = @offset.y[lane].mul_add(strength, sum.y[lane])
    added.z[lane] = @offset.z[lane].mul_add(strength, sum.z[lane])
  }

  sum.replace(lanes, added)
}

inline fn blend(edit row: Row, lanes: u16, other: Row) {
  for lane in 0..group_size {
    row[lane] = if has(lanes, lane) { other[lane] } else { row[lane] }
  }
}
