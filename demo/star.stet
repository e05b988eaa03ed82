// Stars, and the vectors that place them. The units are chosen so that the constant of gravity
// is 1.

pub data Vector { x: F32 = 0.0, y: F32 = 0.0, z: F32 = 0.0 }

pub fn Vector.plus(self, other: Vector) -> Vector {
  Vector { x: @x + other.x, y: @y + other.y, z: @z + other.z }
}

pub fn Vector.minus(self, other: Vector) -> Vector {
  Vector { x: @x - other.x, y: @y - other.y, z: @z - other.z }
}

pub fn Vector.times(self, factor: F32) -> Vector {
  Vector { x: @x * factor, y: @y * factor, z: @z * factor }
}

pub fn Vector.length_squared(self) -> F32 { @x * @x + @y * @y + @z * @z }

pub fn Vector.length(self) -> F32 { @length_squared().sqrt() }

// Takes each coordinate from whichever vector has the smaller one.
pub fn Vector.lower(self, other: Vector) -> Vector {
  Vector { x: min(@x, other.x), y: min(@y, other.y), z: min(@z, other.z) }
}

// Takes each coordinate from whichever vector has the larger one.
pub fn Vector.upper(self, other: Vector) -> Vector {
  Vector { x: max(@x, other.x), y: max(@y, other.y), z: max(@z, other.z) }
}

pub data Star { position: Vector, velocity: Vector = Vector {}, mass: F32 }

// A box whose sides are parallel to the axes. It starts out holding nothing.
pub data Bounds {
  low: Vector = Vector { x: F32.infinity(), y: F32.infinity(), z: F32.infinity() },
  high: Vector = Vector { x: -F32.infinity(), y: -F32.infinity(), z: -F32.infinity() },
}

pub fn Bounds.around(stars: [Star]) -> Bounds {
  var bounds = Bounds {}
  for star in stars {
    bounds.add(Bounds { low: star.position, high: star.position })
  }

  bounds
}

pub fn Bounds.add(edit self, other: Bounds) {
  @low = @low.lower(other.low)
  @high = @high.upper(other.high)
}
