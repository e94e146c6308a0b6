// The sculpture as it's seen from the front, before any light falls on it.
import ../line/tones { cell_count, columns, rows }
import ./loft { Mesh }
import ./shapes { Vector }

pub const cells_per_cm = 13.2

// The height on the sculpture that's at the top of the sheet.
const top_y = 12.6

// The depth of a cell in which there's nothing to see.
pub const far_away = -1000.0

// `shade` is how much light the surface reflects, from 0 to 1, and `gloss` is how much it shines.
pub data Paint { shade: F64, gloss: F64 = 0.0 }
pub data Cell { normal: Vector, paint: Paint }

// Both lists have an item for each cell of the tones. Depths are in cells, toward the viewer.
pub data Relief { depths: List<F64>, cells: List<Cell?> }

pub fn Relief.new() -> Relief {
  Relief { depths: List.filled(cell_count, far_away), cells: List<Cell?>.filled(cell_count, none) }
}

// A place on the sculpture as a column, a row and a depth.
pub fn in_cells(place: Vector) -> Vector {
  Vector { x: place.x, y: top_y - place.y, z: place.z } * cells_per_cm
    + Vector { x: F64(columns) / 2.0 }
}

data Vertex { at: Vector, normal: Vector, mark: Vector }

// Adds whatever part of a mesh is in front of all that's there already.
pub fn Relief.add(edit self, mesh: Mesh, paint: fn(Vector) -> Paint) {
  normals = mesh.normals()
  vertices = List.filled_by(normals.size, i => {
    Vertex { at: in_cells(mesh.corners[i].place), normal: normals[i], mark: mesh.corners[i].mark }
  })

  for row in 1..mesh.rows() {
    for column in 1..mesh.columns {
      here = row * mesh.columns + column
      below = here - mesh.columns
      @add_triangle(vertices[below - 1], vertices[below], vertices[here], paint)
      @add_triangle(vertices[below - 1], vertices[here], vertices[here - 1], paint)
    }
  }
}

fn Relief.add_triangle(edit self, a: Vertex, b: Vertex, c: Vertex, paint: fn(Vector) -> Paint) {
  area = twice_area(a.at, b.at, c.at.x, c.at.y)
  if area.abs() < 1e-9 { return }
  (left, right) = cells_between(a.at.x, b.at.x, c.at.x, columns)
  (top, bottom) = cells_between(a.at.y, b.at.y, c.at.y, rows)
  for row in top..bottom {
    for column in left..right {
      of_a = twice_area(b.at, c.at, F64(column), F64(row)) / area
      of_b = twice_area(c.at, a.at, F64(column), F64(row)) / area
      of_c = 1.0 - of_a - of_b
      depth = a.at.z * of_a + b.at.z * of_b + c.at.z * of_c
      cell = row * columns + column
      if min(of_a, min(of_b, of_c)) < -1e-6 or depth <= @depths[cell] { continue }

      @depths[cell] = depth
      @cells[cell] = Cell {
        normal: (a.normal * of_a + b.normal * of_b + c.normal * of_c).unit(),
        paint: paint(a.mark * of_a + b.mark * of_b + c.mark * of_c),
      }
    }
  }
}

fn twice_area(a: Vector, b: Vector, x: F64, y: F64) -> F64 {
  (b.x - a.x) * (y - a.y) - (b.y - a.y) * (x - a.x)
}

// The range of whole numbers under `limit` that lie between the least and the greatest of three.
fn cells_between(a: F64, b: F64, c: F64, limit: Int) -> (Int, Int) {
  first = min(a, min(b, c)).ceil()
  last = max(a, max(b, c)).floor()
  (first.to_int_clamped(0, limit), (last + 1.0).to_int_clamped(0, limit))
}
