// Works out the pull on a group of stars, by walking the tree for all of them at once.

import ./star { Star, Vector }
import ./tree { Node }

// Stars that are closer than this pull less, and not more, so that a near miss in a long step
// doesn't fling them out.
pub const softening: F32 = 0.1

pub const group_size = 16

// `interactions` counts the cells and stars that were added up, which is how much work it took.
pub data Pull { acceleration: Vector = Vector {}, interactions: u32 = 0 }

pub type GroupPulls = [Pull; group_size]

pub fn group_count(stars: [Star]) -> Size { stars.size.ceil_div(group_size) }

// Returns the pull on each star of a group, with one star in each vector lane. A short last group
// fills its spare lanes with its last star.
//
// The group opens a cell if any of its stars has to, and the others sit out until the walk has left
// that cell. So each star adds up just what it would on its own, in the same order, and gets the
// same bits whichever stars it's grouped with and whichever thread runs it.
pub simd fn pull_on_group(nodes: [Node], stars: [Star], group: Size) -> GroupPulls {
  require group < group_count(stars)

  zeros = [F32(0); group_size]
  var x = copy zeros
  var y = copy zeros
  var z = copy zeros
  var ax = copy zeros
  var ay = copy zeros
  var az = copy zeros
  var rejoins_at = [u32(0); group_size], interactions = [u32(0); group_size]
  for lane in 0..group_size {
    position = stars[min(group * group_size + lane, stars.size - 1)].position
    (x[lane], y[lane], z[lane]) = (position.x, position.y, position.z)
  }

  var at: u32 = 0
  while at < nodes.size {
    node = nodes[at]
    var must_open: u32 = 0
    for lane in 0..group_size {
      dx = node.center.x - x[lane]
      dy = node.center.y - y[lane]
      dz = node.center.z - z[lane]
      distance_squared = dx.mul_add(dx, dy.mul_add(dy, dz * dz))
      is_walking = rejoins_at[lane] <= at
      is_near = distance_squared < node.opening_distance_squared
      counts = is_walking & (not is_near)
      must_open |= u32(is_walking & is_near)

      softened = distance_squared + softening * softening
      strength = node.mass / (softened * softened.sqrt())
      ax[lane] = if counts { dx.mul_add(strength, ax[lane]) } else { ax[lane] }
      ay[lane] = if counts { dy.mul_add(strength, ay[lane]) } else { ay[lane] }
      az[lane] = if counts { dz.mul_add(strength, az[lane]) } else { az[lane] }
      rejoins_at[lane] = if counts { node.after } else { rejoins_at[lane] }

      // Neither this sum nor the one below can wrap, as neither passes the number of nodes.
      interactions[lane] +%= u32(counts)
    }

    at = if must_open != 0 { at +% 1 } else { node.after }
  }

  var pulls = [Pull {}; group_size]
  for lane, edit pull in pulls {
    acceleration = Vector { x: ax[lane], y: ay[lane], z: az[lane] }
    pull = Pull { acceleration, interactions: interactions[lane] }
  }

  pulls
}
