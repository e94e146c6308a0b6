// Points and tours for the tests of this folder.
import random
import ./geometry { Across, Down, Point }
import ./tour { Tour }

pub fn points_at(places: [(Across, Down)]) -> List<Point> { places.map(((x, y)) => Point { x, y }) }

pub fn tour_of(points: [Point]) -> Tour {
  Tour(points, List.filled_by(points.size, i => i)) else panic("that order is a valid one")
}

// These are so nearly in a row that untangling leaves one of them touching a stroke.
pub const knot: List<Point> =
  points_at([(2200, 2001), (2200, 2000), (1400, 2002), (1000, 2000), (1800, 2001), (1000, 2003)])

// Different points in a square. In a small one, many of them are in line with each other.
pub fn random_points(seed: Int, count: Int, side: Across) -> List<Point> {
  var rng = random.new(seed), points = Set<Point>()
  while points.size < count { points.add(Point { x: rng.below(side), y: rng.below(side) }) }
  var listed = List<Point>()
  for point in points { listed.push(point) }
  listed
}
