import ./samples { points_at, random_points }

type Count = Int where 0 <= it <= 60

test "the buckets find what sorting every point does" (seed: u16, count: Count, place: Point) {
  points = random_points(seed, count, each(120, 4000))
  found = Buckets(points).nearest(place, 5).map(id => squared_distance(points[id], place))
  all = points.map(point => squared_distance(point, place)).filter(it => it > 0).sorted()
  expect found == all[..min(5, all.size)]
}

test "a point isn't its own neighbor, and one that's added later is found" {
  points = points_at([(0, 0), (10, 0), (4000, 5000)])
  expect neighbors_of(points, 5) == [[1, 2], [0, 2], [1, 0]]
  var buckets = Buckets(points)
  buckets.add(3, Point { x: 0, y: 5 })
  expect buckets.nearest(points[0], 1) == [3]
}
