// Joins points into a first tour. It starts as a tiny loop on the lips, and spreads outward by
// making a detour to each point from the nearest one that it has. That leaves many small tangles,
// but no long stroke over bare paper, which untangling can seldom get rid of.
import ./geometry { Point, rough_distance, squared_distance }
import ./neighbors { Buckets }
import ./stipple { Stipple }
import ./tour { Tour }

const origin = Point { x: 2000, y: 3100 }

// This takes in the whole sitter, in the sheet's units.
const full_reach = 3200

pub fn join(stipple: Stipple) -> Tour {
  claim result.points == stipple.points

  Tour(stipple.points, spread(stipple.points)) else panic("the loop missed a point")
}

// The loop as it was when it had spread `part` out of `whole` of the way. A detour doesn't change
// the order of the points that were there before, so this only has to leave the later ones out.
pub fn loop_so_far(tour: Tour, part: Int, whole: Int) -> List<Point> {
  reach = full_reach * part / whole
  tour.stops().filter(point => squared_distance(point, origin) <= reach * reach)
}

// For each point that's in the loop, the ids of the ones on either side of it.
data Loop { next: List<Int>, previous: List<Int> }

fn spread(points: [Point]) -> List<Int> {
  ids = List.filled_by(points.size, id => id)
  outward = ids.sorted_by(id => squared_distance(points[id], origin))
  var chain = Loop { next: ids, previous: ids }, joined = Buckets([])
  for id in outward {
    if joined.nearest(points[id], 1).first() is some(nearest) { chain.detour(id, nearest, points) }
    joined.add(id, points[id])
  }

  chain.order_from(outward.first() else return [])
}

// Puts a point into the loop beside `nearest`, on whichever side costs less.
fn Loop.detour(edit self, id: Int, nearest: Int, points: [Point]) {
  (before, after) = (@previous[nearest], @next[nearest])
  is_before = extra(points[before], points[id], points[nearest])
    < extra(points[nearest], points[id], points[after])
  (from, to) = if is_before { (before, nearest) } else { (nearest, after) }
  @next[from] = id
  @previous[id] = from
  @next[id] = to
  @previous[to] = id
}

fn extra(from: Point, through: Point, to: Point) -> F64 {
  rough_distance(from, through) + rough_distance(through, to) - rough_distance(from, to)
}

fn Loop.order_from(self, start: Int) -> List<Int> {
  var order: List<Int> = [start]
  for place in 1..@next.size { order.push(@next[order[place - 1]]) }
  order
}
