import ./samples { points_at, random_points }

fn joined(points: [Point]) -> Tour {
  var stipple = Stipple()
  stipple.replace_free(points)
  join(stipple)
}

test "the loop starts on the lips, and takes in each point on its cheaper side" {
  tour = joined(points_at([(2200, 3300), (2000, 3100), (2000, 3250), (2100, 3100)]))
  expect tour.order == [1, 2, 0, 3]
}

test "the loop so far is what joining only its own points would give" (seed: u16) {
  tour = joined(random_points(seed, 60, 4000))
  so_far = loop_so_far(tour, 1, 2)
  expect so_far.size < 60
  expect joined(tour.points.filter(point => so_far.has(point))).stops() == so_far
}

test "no points make an empty tour" { expect joined([]).size() == 0 }
