// Points and tours for the tests of this folder.
import random
import ./geometry { Across, Down, Point }
import ./tour { Tour }

pub fn points_at(places: [(Across, Down)]) -> List<Point> { places.map(((x, y)) => Point { x, y }) }

pub fn tour_of(points: [Point]) -> Tour {
  Tour(points, List.filled_by(points.size, i => i)) else panic("that order is a valid one")
}

// Different points in a square. In a small one, many of them are in line with each other.
pub fn random_points(seed: Int, count: Int, side: Across) -> List<Point> {
  var rng = random.new(seed), points = Set<Point>()
  while points.size < count { points.add(Point { x: rng.below(side), y: rng.below(side) }) }
  var listed = List<Point>()
  for point in points { listed.push(point) }
  listed
}
