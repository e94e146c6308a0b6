// Joins points into a first tour, by always going on to the nearest one that's left. That strands
// some points, and the long strokes that go back for them make the tangle.
import ./geometry { Point, sheet_height, sheet_width, squared_distance }
import ./neighbors { Buckets }
import ./stipple { Stipple }
import ./tour { Tour }

const middle = Point { x: sheet_width / 2, y: sheet_height / 2 }

pub fn join(stipple: Stipple) -> Tour {
  claim result.points == stipple.points

  Tour(stipple.points, nearest_first(stipple.points)) else panic("the walk missed a point")
}

// The walk starts from the middle of the sheet, so that the face grows before the hair.
fn nearest_first(points: [Point]) -> List<Int> {
  var left = Buckets(points), order = List<Int>()
  var next =
    List.filled_by(points.size, id => id).min_by(id => squared_distance(points[id], middle))
  while next is some(id) {
    order.push(id)
    left.remove(id, points[id])
    next = left.nearest(points[id], 1).first()
  }

  order
}
