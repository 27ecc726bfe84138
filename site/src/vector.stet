// A point or a direction on the picture, with y pointing down.
pub data Vector { x: F64 = 0.0, y: F64 = 0.0 }
pub Vector is vector

pub fn Vector.dot(self, other: Vector) -> F64 { @x * other.x + @y * other.y }
pub fn Vector.cross(self, other: Vector) -> F64 { @x * other.y - @y * other.x }
pub fn Vector.length(self) -> F64 { @dot(self).sqrt() }

pub fn Vector.limited_to(self, length: F64) -> Vector {
  if @length() > length { self * (length / @length()) } else { self }
}

// The same with a height, which points out of the picture.
pub data Vector3 { x: F64 = 0.0, y: F64 = 0.0, z: F64 = 0.0 }
pub Vector3 is vector

pub fn Vector3.flat(self) -> Vector { Vector { x: @x, y: @y } }
pub fn Vector3.unit(self) -> Vector3 { self / (@x * @x + @y * @y + @z * @z).sqrt() }

pub fn Vector3.cross(self, other: Vector3) -> Vector3 {
  Vector3 {
    x: @y * other.z - @z * other.y,
    y: @z * other.x - @x * other.z,
    z: @x * other.y - @y * other.x,
  }
}
