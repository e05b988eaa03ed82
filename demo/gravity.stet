// Works out the pull on a group of stars, by walking the tree for all of them at once.

import hint
import masks
import ./star { Vector }
import ./tree { Group, Node, group_size }

// Stars that are closer than this pull less, and not more, so that a near miss in a long step
// doesn't fling them out.
pub const softening: F32 = 0.1

// `interactions` counts the cells and stars that were added up, which is how much work it took.
pub data Pull { acceleration: Vector = Vector {}, interactions: u32 = 0 }

pub type GroupPulls = [Pull; group_size]

// Returns the pull on each star of a group, with one star in each vector lane.
//
// The group opens a cell if any of its stars has to, and the others sit out until the walk has left
// that cell. So each star adds up just what it would on its own, in the same order, and gets the
// same bits whichever stars it's grouped with and whichever thread runs it.
pub simd fn pull_on_group(nodes: [Node], stars: Group) -> GroupPulls {
  zeros = [F32(0); group_size]
  var x = copy zeros
  var y = copy zeros
  var z = copy zeros
  var ax = copy zeros
  var ay = copy zeros
  var az = copy zeros
  var rejoins_at = [u32(0); group_size], interactions = [u32(0); group_size]
  for lane in 0..group_size {
    position = stars[lane].position
    (x[lane], y[lane], z[lane]) = (position.x, position.y, position.z)
  }

  var at: Size = 0
  while at < nodes.size {
    node = nodes[at]
    var dx = copy zeros
    var dy = copy zeros
    var dz = copy zeros
    var squared = copy zeros
    for lane in 0..group_size {
      dx[lane] = node.center.x - x[lane]
      dy[lane] = node.center.y - y[lane]
      dz[lane] = node.center.z - z[lane]
      squared[lane] = dx[lane].mul_add(dx[lane], dy[lane].mul_add(dy[lane], dz[lane] * dz[lane]))
    }

    walking = masks.bitmask_x16(lane => rejoins_at[lane] < node.after)
    near = walking & masks.bitmask_x16(lane => squared[lane] < node.opening_distance_squared)

    // This has to stay a branch, so that the processor guesses the next node and doesn't wait for
    // it.
    if near == 0 {
      at = node.after
    } else {
      hint.cold_path()
      at += 1
      if near == walking { continue }
    }

    for lane in 0..group_size {
      is_near = squared[lane] < node.opening_distance_squared
      counts = (rejoins_at[lane] < node.after) & (not is_near)
      softened = squared[lane] + softening * softening
      strength = node.mass / (softened * softened.sqrt())
      ax[lane] = if counts { dx[lane].mul_add(strength, ax[lane]) } else { ax[lane] }
      ay[lane] = if counts { dy[lane].mul_add(strength, ay[lane]) } else { ay[lane] }
      az[lane] = if counts { dz[lane].mul_add(strength, az[lane]) } else { az[lane] }
      rejoins_at[lane] = if counts { node.after } else { rejoins_at[lane] }

      // This can't wrap, as it doesn't pass the number of nodes.
      interactions[lane] +%= u32(counts)
    }
  }

  var pulls = [Pull {}; group_size]
  for lane, edit pull in pulls {
    acceleration = Vector { x: ax[lane], y: ay[lane], z: az[lane] }
    pull = Pull { acceleration, interactions: interactions[lane] }
  }

  pulls
}
