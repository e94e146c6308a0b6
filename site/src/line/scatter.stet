// Scatters points so that a line through them comes out as dark as the picture.
import random
import ./geometry { Point }
import ./tones { Tones, cell_size, columns, rows }

// The side of the smallest square that covers the cells and can be halved all the way down.
const walk_side = 512

// The distance between neighboring points where the picture is black, in the sheet's units.
pub type Gap = Int where 10 <= it <= 100

// Twice the ink in an area takes four times the points, so their density is the darkness squared.
pub fn density(darkness: F64) -> F64 { darkness * darkness }

// Walks over the cells and adds up the points that they're owed, dropping one somewhere in each
// whole one. The walk never strays far from where it has just been, so no patch gets much more or
// less than its share. The same tones always give the same points.
pub fn scatter(tones: Tones, gap: Gap) -> List<Point> {
  points_per_cell = (cell_size / F64(gap)).powi(2)
  var rng = random.new(1), points = List<Point>()
  var owed = 0.0, next_at = rng.float()
  for (column, row) in winding_walk() {
    owed += density(tones.cell(column, row)) * points_per_cell
    while owed > next_at {
      (x, y) = (F64(column) + rng.float(), F64(row) + rng.float())
      points.push(Point.nearest(x * cell_size, y * cell_size))
      next_at = F64(points.size) + rng.float()
    }
  }

  points
}

// Every cell once, in the order of a Hilbert curve.
fn winding_walk() -> List<(Int, Int)> {
  var walk = List<(Int, Int)>()
  wind(edit walk, 0, 0, walk_side, 0, 0, walk_side)
  walk
}

// Walks the square that has a corner at (x, y), and sides (ux, uy) and (vx, vy) that leave it.
fn wind(edit walk: List<(Int, Int)>, x: Int, y: Int, ux: Int, uy: Int, vx: Int, vy: Int) {
  (column, row) = (x + min(ux + vx, 0), y + min(uy + vy, 0))
  if column >= columns or row >= rows { return }
  if (ux + uy).abs() == 1 { return walk.push((column, row)) }

  (px, py, qx, qy) = (ux / 2, uy / 2, vx / 2, vy / 2)
  wind(edit walk, x, y, qx, qy, px, py)
  wind(edit walk, x + px, y + py, px, py, qx, qy)
  wind(edit walk, x + px + qx, y + py + qy, px, py, qx, qy)
  wind(edit walk, x + px + vx, y + py + vy, -qx, -qy, -px, -py)
}
