import ../rules/section { Spot }

// A place or a direction in the slice, in centimeters.
pub data Vector { across: F64 = 0.0, north: F64 = 0.0, up: F64 = 0.0 }
pub Vector is vector

pub fn Vector.new(across: Int, north: Int, up: Int) -> Vector {
  Vector { across: F64(across), north: F64(north), up: F64(up) }
}

pub fn Vector.at(spot: Spot) -> Vector { Vector(spot.across, spot.north, spot.up) }

// A level direction, in radians clockwise from north.
pub fn Vector.toward(bearing: F64) -> Vector {
  Vector { across: bearing.sin(), north: bearing.cos() }
}

pub fn Vector.dot(self, other: Vector) -> F64 {
  @across * other.across + @north * other.north + @up * other.up
}

pub fn Vector.cross(self, other: Vector) -> Vector {
  Vector {
    across: @north * other.up - @up * other.north,
    north: @up * other.across - @across * other.up,
    up: @across * other.north - @north * other.across,
  }
}

pub fn Vector.length(self) -> F64 { @dot(self).sqrt() }
pub fn Vector.unit(self) -> Vector { self / @length() }
