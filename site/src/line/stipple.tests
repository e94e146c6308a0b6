import random
import ./samples { points_at }

const eye = Area { center: Point { x: 500, y: 500 }, radius: 100 }

// One point is inside the frozen eye, one is on its very edge, and one is just outside.
fn with_frozen_eye() -> Stipple {
  var stipple = Stipple()
  stipple.replace_free(points_at([(500, 510), (560, 580), (561, 580)]))
  stipple.freeze(eye)
  stipple
}

test "a new scatter leaves a frozen area exactly as it was" {
  var stipple = with_frozen_eye()
  stipple.replace_free(points_at([(10, 10), (490, 490), (900, 900), (10, 10)]))
  expect stipple.points == points_at([(500, 510), (560, 580), (10, 10), (900, 900)])
}

test "only free points move, and not into a frozen area" {
  var stipple = with_frozen_eye()
  stipple.move_free(points_at([(1, 1), (500, 500), (505, 505)]))
  expect stipple.points == with_frozen_eye().points
  stipple.move_free(points_at([(1, 1), (2, 2), (3, 3)]))
  expect stipple.points == points_at([(500, 510), (560, 580), (3, 3)])
}

test "two points can't move to the same spot" {
  var stipple = Stipple()
  stipple.replace_free(points_at([(0, 0), (9, 9)]))
  stipple.move_free(points_at([(5, 5), (5, 5)]))
  expect stipple.points == points_at([(5, 5), (9, 9)])
}

test "a point stays frozen until every area that holds it is thawed" {
  var stipple = with_frozen_eye()
  stipple.freeze(Area { center: Point { x: 500, y: 440 }, radius: 80 })
  stipple.freeze(eye)
  expect stipple.areas.size == 2
  stipple.thaw(eye)
  expect stipple.frozen_points() == points_at([(500, 510)])
}

test "all the points are replaced just if a slow count finds the same ones frozen" (seed: u16) {
  area = Area { center: Point { x: 0, y: 0 }, radius: 100 }

  // Of this grid's nine points, five are frozen, and two of those are on the very edge.
  grid = points_at([
    (0, 0), (60, 0), (0, 60), (60, 80), (0, 100), (61, 80), (0, 101), (90, 90), (300, 0),
  ])
  var rng = random.new(seed), stipple = Stipple()
  var before = List<Point>(), after = List<Point>(), is_same = true
  for i, point in grid {
    was_there = rng.below(2) == 0
    is_there = was_there != (rng.below(6) == 0)
    if was_there { before.push(point) }
    if is_there { after.insert(0, point) }
    if i < 5 and was_there != is_there { is_same = false }
  }

  stipple.replace_free(before)
  stipple.freeze(area)
  expect stipple.replace_all(after) == is_same
  expect stipple.points == if is_same { after } else { before }
}
