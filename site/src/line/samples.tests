// Points and tours for the tests of this folder.
import random
import ./geometry { Across, Down, Point }
import ./tour { Tour }

pub fn points_at(places: [(Across, Down)]) -> List<Point> { places.map(((x, y)) => Point { x, y }) }

pub fn tour_of(points: [Point]) -> Tour {
  Tour(points, List.filled_by(points.size, i => i)) else panic("that order is a valid one")
}

// These are so nearly in a row that untangling leaves one of them touching a stroke.
pub const knot: List<Point> =
  points_at([(2200, 2001), (2200, 2000), (1400, 2002), (1000, 2000), (1800, 2001), (1000, 2003)])

// Different points in a square. In a small one, many of them are in line with each other.
pub fn random_points(seed: Int, count: Int, side: Across) -> List<Point> {
  var rng = random.new(seed), points = Set<Point>()
  while points.size < count { points.add(Point { x: rng.below(side), y: rng.below(side) }) }
  var listed = List<Point>()
  for point in points { listed.push(point) }
  listed
}

// A slow model of crossing, which shares no code with the page's. It solves for the place where two
// strokes' lines meet, and if they're parallel, looks for an end of one on the other.
pub fn have_a_common_place(a: Point, b: Point, c: Point, d: Point) -> Bool {
  whole = (b.x - a.x) * (d.y - c.y) - (b.y - a.y) * (d.x - c.x)
  if whole == 0 {
    return is_on(a, c, d) or is_on(b, c, d) or is_on(c, a, b) or is_on(d, a, b)
  }

  on_first = (c.x - a.x) * (d.y - c.y) - (c.y - a.y) * (d.x - c.x)
  on_second = (c.x - a.x) * (b.y - a.y) - (c.y - a.y) * (b.x - a.x)
  [on_first, on_second].all(part => min(whole, 0) <= part <= max(whole, 0))
}

fn is_on(point: Point, from: Point, to: Point) -> Bool {
  (ax, ay, bx, by) = (from.x - point.x, from.y - point.y, to.x - point.x, to.y - point.y)
  ax * by == ay * bx and ax * bx + ay * by <= 0
}

// Tries every pair of strokes in a loop.
pub fn crossed_pairs(stops: [Point]) -> List<(Int, Int)> {
  var pairs = List<(Int, Int)>()
  for early in 0..stops.size {
    (a, b) = (stops[early], stops[(early + 1) % stops.size])
    for late in early + 1..stops.size {
      (c, d) = (stops[late], stops[(late + 1) % stops.size])
      is_crossed = if late == early + 1 {
        is_on(a, c, d) or is_on(d, a, b)
      } else if late - early == stops.size - 1 {
        is_on(b, c, d) or is_on(c, a, b)
      } else {
        have_a_common_place(a, b, c, d)
      }

      if is_crossed { pairs.push((early, late)) }
    }
  }

  pairs
}
