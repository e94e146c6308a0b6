import ./line/samples { points_at }

const eye = Area { center: Point { x: 500, y: 500 }, radius: 100, is_eye: true }

test "only the frozen points are kept, including one on the very edge" {
  var stipple = Stipple()
  stipple.replace_free(points_at([(500, 510), (561, 580), (560, 580)]))
  stipple.freeze(eye)
  expect Frost.of(stipple) == Frost { areas: [eye], points: points_at([(500, 510), (560, 580)]) }
}

test "a point or an area that was kept twice comes back once" {
  stipple = Frost { areas: [eye, eye], points: points_at([(500, 510), (500, 510)]) }.restored()
  expect stipple.areas == [eye] and stipple.points == points_at([(500, 510)])
}
