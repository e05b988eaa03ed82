// Makes up two spiral galaxies that are about to collide.

import math { tau }
import random
import ./gravity { softening }
import ./star { Star, Vector }

// A galaxy is a round, heavy core inside a thin disk with two arms.
const core_share_of_mass = 0.8
const core_radius = 0.35
const disk_scale = 0.6

data Galaxy {
  mass: F64,
  position: Vector,
  velocity: Vector,
  tilt: F32,  // The disk is turned about the x axis by this many radians.
}

// Their center of mass is at rest at the origin, and they'll graze each other and then merge.
const larger = Galaxy {
  mass: 1.0,
  position: Vector { x: -1.8, y: -0.6 },
  velocity: Vector { x: 0.27, y: -0.045 },
  tilt: 0.2,
}

const smaller = Galaxy {
  mass: 0.6,
  position: Vector { x: 3.0, y: 1.0 },
  velocity: Vector { x: -0.45, y: 0.075 },
  tilt: 0.9,
}

// Returns the stars of both galaxies, which are the same on every run.
pub fn about_to_collide(count: Size) -> List<Star> {
  var rng = random.new(1), stars = List<Star>()
  stars.reserve(count)
  in_smaller = count * 3 / 8
  larger.add_stars(count - in_smaller, edit rng, edit stars)
  smaller.add_stars(in_smaller, edit rng, edit stars)
  stars
}

fn Galaxy.add_stars(self, count: Size, edit rng: random.Rng, edit stars: List<Star>) {
  in_core = count / 3
  for i in 0..count {
    star = if i < in_core {
      @core_star(@mass * core_share_of_mass / F64(in_core), edit rng)
    } else {
      @disk_star(@mass * (1.0 - core_share_of_mass) / F64(count - in_core), edit rng)
    }

    stars.push(Star {
      position: @position.plus(@tilted(star.position)),
      velocity: @velocity.plus(@tilted(star.velocity)),
      mass: star.mass,
    })
  }
}

// The core is a Plummer sphere. Its outermost 1% is left off, since that reaches to infinity.
fn Galaxy.core_star(self, mass: F64, edit rng: random.Rng) -> Star {
  share_inside = 0.99 * (1.0 - rng.float())
  radius = core_radius / (share_inside.pow(-2.0 / 3.0) - 1.0).sqrt()
  direction = normal_vector(edit rng)
  spread = (@mass * core_share_of_mass / (6.0 * radius.hypot(core_radius))).sqrt()
  Star {
    position: direction.times(F32(radius) / direction.length()),
    velocity: normal_vector(edit rng).times(F32(spread)),
    mass: F32(mass),
  }
}

// The disk thins out exponentially, and its stars go around in circles.
fn Galaxy.disk_star(self, mass: F64, edit rng: random.Rng) -> Star {
  radius = -disk_scale * ((1.0 - rng.float()) * (1.0 - rng.float())).ln()
  arm = F64(rng.below(2)) * tau / 2.0
  angle = arm - 3.0 * (1.0 + radius).ln() + 0.4 * rng.normal()
  outward = Vector { x: F32(angle.cos()), y: F32(angle.sin()) }
  Star {
    position: outward.times(F32(radius)).plus(Vector { z: F32(0.03 * rng.normal()) }),
    velocity: Vector { x: -outward.y, y: outward.x }.times(F32(@orbital_speed(radius))),
    mass: F32(mass),
  }
}

// This treats the part of the disk that's inside the orbit as if it were at the center.
fn Galaxy.orbital_speed(self, radius: F64) -> F64 {
  scaled = radius / disk_scale
  disk_inside = (1.0 - core_share_of_mass) * (1.0 - (1.0 + scaled) * (-scaled).exp())
  softened = radius.hypot(F64(softening))
  pull = core_share_of_mass / softened.hypot(core_radius).powi(3) + disk_inside / softened.powi(3)
  radius * (@mass * pull).sqrt()
}

fn Galaxy.tilted(self, v: Vector) -> Vector {
  (sin, cos) = (@tilt.sin(), @tilt.cos())
  Vector { x: v.x, y: v.y * cos - v.z * sin, z: v.y * sin + v.z * cos }
}

fn normal_vector(edit rng: random.Rng) -> Vector {
  Vector { x: F32(rng.normal()), y: F32(rng.normal()), z: F32(rng.normal()) }
}
