// Stars, and the vectors that place them. The units are chosen so that the constant of gravity
// is 1.

pub data Vector { x: F32 = 0.0, y: F32 = 0.0, z: F32 = 0.0 }

pub fn Vector.plus(self, other: Vector) -> Vector {
  Vector { x: @x + other.x, y: @y + other.y, z: @z + other.z }
}

pub fn Vector.minus(self, other: Vector) -> Vector {
  Vector { x: @x - other.x, y: @y - other.y, z: @z - other.z }
}

pub fn Vector.times(self, factor: F32) -> Vector {
  Vector { x: @x * factor, y: @y * factor, z: @z * factor }
}

pub fn Vector.length_squared(self) -> F32 { @x * @x + @y * @y + @z * @z }

pub fn Vector.length(self) -> F32 { @length_squared().sqrt() }

// Takes each coordinate from whichever vector has the smaller one. `min` would take several
// instructions, to rank NaNs and the two zeros.
pub fn Vector.lower(self, other: Vector) -> Vector {
  Vector { x: lesser(@x, other.x), y: lesser(@y, other.y), z: lesser(@z, other.z) }
}

// Takes each coordinate from whichever vector has the larger one.
pub fn Vector.upper(self, other: Vector) -> Vector {
  Vector { x: greater(@x, other.x), y: greater(@y, other.y), z: greater(@z, other.z) }
}

fn lesser(a: F32, b: F32) -> F32 {
  if a < b { a } else { b }
}

fn greater(a: F32, b: F32) -> F32 {
  if a > b { a } else { b }
}

pub data Star { position: Vector, velocity: Vector = Vector {}, mass: F32 }

// A box whose sides are parallel to the axes. It starts out holding nothing.
pub data Bounds {
  low: Vector = Vector { x: F32.infinity(), y: F32.infinity(), z: F32.infinity() },
  high: Vector = Vector { x: -F32.infinity(), y: -F32.infinity(), z: -F32.infinity() },
}

pub fn Bounds.around(stars: [Star]) -> Bounds {
  var bounds = Bounds {}
  for star in stars {
    bounds.add(Bounds { low: star.position, high: star.position })
  }

  bounds
}

pub fn Bounds.add(edit self, other: Bounds) {
  @low = @low.lower(other.low)
  @high = @high.upper(other.high)
}
