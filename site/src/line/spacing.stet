// Evens out the points by Lloyd's method. Each owns the patch of paper that's nearer to it than to
// any other, and steps toward the middle of the ink that's wanted there.
import math { tau }
import ./geometry { Point, rough_distance }
import ./neighbors { neighbors_of }
import ./scatter { density }
import ./tones { Tones }

const neighbor_count = 9
const ray_count = 12

// Going a little past the middle gets there in fewer rounds.
const overshoot = 1.2

data Offset { x: F64 = 0.0, y: F64 = 0.0 }
Offset is vector

const rays: List<Offset> = List.filled_by(ray_count, i => {
  angle = tau * F64(i) / F64(ray_count)
  Offset { x: angle.cos(), y: angle.sin() }
})

// Where each point would go in one round.
pub fn spaced_targets(points: [Point], tones: Tones) -> List<Point> {
  claim result.size == points.size

  near = neighbors_of(points, neighbor_count)
  List.filled_by(points.size, id => target(points[id], near[id].map(other => points[other]), tones))
}

// The patch is measured as a fan of wedges, each of which is sampled at two distances.
fn target(point: Point, near: [Point], tones: Tones) -> Point {
  farthest = near.last() else return point
  reach = 0.6 * rough_distance(point, farthest)
  (x, y) = (F64(point.x), F64(point.y))
  var pull = Offset {}, total = 0.0
  for ray in rays {
    length = distance_to_border(point, near, ray, reach)
    for part in [0.47, 0.86] {
      sample = ray * (length * part)
      weight = density(tones.at(x + sample.x, y + sample.y)).powi(2) * length * length
      pull += sample * weight
      total += weight
    }
  }

  if total == 0.0 { return point }
  step = pull * (overshoot / total)
  moved = Point.nearest(x + step.x, y + step.y)
  if tones.at(F64(moved.x), F64(moved.y)) > 0.0 { moved } else { point }
}

// How far a ray goes before it's nearer to another point, up to `reach`.
fn distance_to_border(point: Point, near: [Point], ray: Offset, reach: F64) -> F64 {
  var length = reach
  for other in near {
    (dx, dy) = (F64(other.x - point.x), F64(other.y - point.y))
    toward = 2.0 * (dx * ray.x + dy * ray.y)
    if length * toward > dx * dx + dy * dy { length = (dx * dx + dy * dy) / toward }
  }

  length
}
