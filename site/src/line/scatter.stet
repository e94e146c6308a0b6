// Scatters points so that a line through them comes out as dark as the picture.
import random
import ./geometry { Point }
import ./tones { Tones, cell_size, columns, rows }

// The distance between neighboring points where the picture is black, in the sheet's units.
pub type Gap = Int where 10 <= it <= 100

// Twice the ink in an area takes four times the points, so their density is the darkness squared.
pub fn density(darkness: F64) -> F64 { darkness * darkness }

// Walks over the cells and adds up the points that they're owed, dropping one somewhere in each
// whole one. The walk never strays far from where it has just been, so no patch gets much more or
// less than its share. The same tones always give the same points.
pub fn scatter(tones: Tones, gap: Gap) -> List<Point> {
  points_per_cell = (cell_size / F64(gap)).powi(2)
  var rng = random.new(1), points = List<Point>()
  var owed = 0.0, next_at = rng.float()
  for (column, row) in winding_walk() {
    owed += density(tones.cell(column, row)) * points_per_cell
    while owed > next_at {
      (x, y) = (F64(column) + rng.float(), F64(row) + rng.float())
      points.push(Point.nearest(x * cell_size, y * cell_size))
      next_at = F64(points.size) + rng.float()
    }
  }

  points
}

// Every cell once, in the order of a Hilbert curve.
fn winding_walk() -> List<(Int, Int)> {
  var walk: List<(Int, Int)> = [(0, 0)], side = 1
  while side < max(columns, rows) {
    walk = walk.map(((x, y)) => (y, x))
      + walk.map(((x, y)) => (x, y + side))
      + walk.map(((x, y)) => (x + side, y + side))
      + walk.map(((x, y)) => (2 * side - 1 - y, side - 1 - x))
    side *= 2
  }

  walk.filter(((x, y)) => x < columns and y < rows)
}
