// Points and directions in space. Lengths are in kilometers.

pub data Vector { x: F64, y: F64, z: F64 }

pub const origin = Vector { x: 0.0, y: 0.0, z: 0.0 }

pub inline fn Vector.plus(self, other: Vector) -> Vector {
  Vector { x: @x + other.x, y: @y + other.y, z: @z + other.z }
}

pub inline fn Vector.minus(self, other: Vector) -> Vector {
  Vector { x: @x - other.x, y: @y - other.y, z: @z - other.z }
}

pub inline fn Vector.times(self, factor: F64) -> Vector {
  Vector { x: @x * factor, y: @y * factor, z: @z * factor }
}

// Returns this vector plus a multiple of another.
pub inline fn Vector.moved(self, by: Vector, factor: F64) -> Vector {
  Vector { x: by.x.mul_add(factor, @x), y: by.y.mul_add(factor, @y), z: by.z.mul_add(factor, @z) }
}

pub inline fn Vector.dot(self, other: Vector) -> F64 {
  @x.mul_add(other.x, @y.mul_add(other.y, @z * other.z))
}

pub inline fn Vector.cross(self, other: Vector) -> Vector {
  Vector {
    x: @y.mul_add(other.z, -(@z * other.y)),
    y: @z.mul_add(other.x, -(@x * other.z)),
    z: @x.mul_add(other.y, -(@y * other.x)),
  }
}

pub inline fn Vector.length(self) -> F64 { @dot(self).sqrt() }

pub inline fn Vector.direction(self) -> Vector { @times(1.0 / @length()) }

// Returns the angle between two vectors, in degrees. Unlike acos, this is accurate near 0 and 180.
pub fn Vector.degrees_from(self, other: Vector) -> F64 {
  (a, b) = (@direction(), other.direction())
  2.0 * a.minus(b).length().atan2(a.plus(b).length()).to_degrees()
}

expect Vector { x: 2.0, y: 3.0, z: 6.0 }.length() == 7.0

test "the angle between two vectors" {
  east = Vector { x: 5.0, y: 0.0, z: 0.0 }
  expect (east.degrees_from(Vector { x: 2.0, y: 0.0, z: 2.0 }) - 45.0).abs() < 1e-12
  expect east.degrees_from(east) == 0.0
  expect east.degrees_from(east.times(-3.0)) == 180.0
}
