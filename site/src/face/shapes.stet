// The small pieces of math that the face is modeled with. Lengths are in centimeters.

// x is to the viewer's right, y is up and z is toward the viewer. The eyes are at y = 0.
pub data Vector { x: F64 = 0.0, y: F64 = 0.0, z: F64 = 0.0 }
pub Vector is vector

pub fn Vector.dot(self, other: Vector) -> F64 { @x * other.x + @y * other.y + @z * other.z }

pub fn Vector.cross(self, other: Vector) -> Vector {
  Vector {
    x: @y * other.z - @z * other.y,
    y: @z * other.x - @x * other.z,
    z: @x * other.y - @y * other.x,
  }
}

// The same direction with a length of one. A vector of zero faces the viewer.
pub fn Vector.unit(self) -> Vector {
  length = @dot(self).sqrt()
  if length < 1e-12 { Vector { z: 1.0 } } else { self / length }
}

pub fn mix(from: F64, to: F64, part: F64) -> F64 { from + (to - from) * part }

// Rises smoothly from 0 at `from` to 1 at `to`, which may be the smaller of the two.
pub fn ramp(from: F64, to: F64, at: F64) -> F64 {
  part = ((at - from) / (to - from)).clamp(0.0, 1.0)
  part * part * (3.0 - 2.0 * part)
}

// A smooth mound that's 1 at the origin, and 0 outside the ellipse with these radii.
pub fn mound(x: F64, y: F64, radius_x: F64, radius_y: F64) -> F64 {
  rest = 1.0 - (x * x) / (radius_x * radius_x) - (y * y) / (radius_y * radius_y)
  if rest <= 0.0 { 0.0 } else { rest * rest * rest }
}

// The cross-section of a mound.
pub fn ridge(at: F64, radius: F64) -> F64 { mound(at, 0.0, radius, 1.0) }
