// Builds a smooth surface through a stack of level ovals, as a potter builds with coils.
import ./shapes { Vector }

// An oval at the height `y`, which reaches from `back` to `front` and `width` to each side.
pub data Ring { y: F64, width: F64, front: F64, back: F64 }
pub Ring is vector

pub fn ring(y: F64, width: F64, front: F64, back: F64) -> Ring { Ring { y, width, front, back } }

// The place on the ring at an angle from its front.
pub fn Ring.at(self, angle: F64) -> Vector {
  Vector {
    x: @width * angle.sin(),
    y: @y,
    z: (@front + @back) / 2.0 + (@front - @back) / 2.0 * angle.cos(),
  }
}

// The ring that's `part` of the way through the stack, on a Catmull-Rom curve.
pub fn ring_along(rings: [Ring], part: F64) -> Ring {
  last = rings.size - 1
  at = (part * F64(last)).to_int_clamped(0, last - 1)
  t = part * F64(last) - F64(at)
  (a, b, c, d) = (rings[max(at - 1, 0)], rings[at], rings[at + 1], rings[min(at + 2, last)])
  bend = a * 2.0 - b * 5.0 + c * 4.0 - d
  twist = (b - c) * 3.0 + d - a
  b + (c - a + (bend + twist * t) * t) * (t / 2.0)
}

// `place` is where a corner is, and `mark` is where it's found on the pattern that colors it.
pub data Corner { place: Vector, mark: Vector }

// A grid of corners, a row at a time.
pub data Mesh { columns: Int, corners: List<Corner> }

// Calls `corner_at` with each ring, and with how far round it to go, from -1 to 1.
pub fn loft(rings: [Ring], rows: Int, columns: Int, corner_at: fn(Ring, F64) -> Corner) -> Mesh {
  var corners = List<Corner>()
  for row in 0..rows {
    level = ring_along(rings, F64(row) / F64(rows - 1))
    for column in 0..columns {
      corners.push(corner_at(level, F64(column) / F64(columns - 1) * 2.0 - 1.0))
    }
  }

  Mesh { columns, corners }
}

pub fn Mesh.rows(self) -> Int { @corners.size / @columns }

// The direction in which the surface faces at each corner.
pub fn Mesh.normals(self) -> List<Vector> {
  List.filled_by(@corners.size, i => {
    column = i % @columns
    left = @corners[if column > 0 { i - 1 } else { i }].place
    right = @corners[if column + 1 < @columns { i + 1 } else { i }].place
    below = @corners[if i >= @columns { i - @columns } else { i }].place
    above = @corners[if i + @columns < @corners.size { i + @columns } else { i }].place
    (right - left).cross(above - below).unit()
  })
}
