import ./samples { crossed_pairs, points_at, random_points, tour_of }

test "a rectangle can be plotted, and a bow tie can't" {
  rectangle = tour_of(points_at([(0, 0), (30, 0), (30, 40), (0, 40)]))
  expect Plot(rectangle)?.tour == rectangle
  bow_tie = tour_of(points_at([(0, 0), (30, 40), (30, 0), (0, 40)]))
  expect find_crossings(bow_tie) == [Crossing { early: 0, late: 2 }]
  expect Plot(bow_tie) is none
}

test "the stroke that closes the line can cross it too" {
  tour = tour_of(points_at([(0, 0), (30, 0), (0, 40), (30, 40)]))
  expect find_crossings(tour) == [Crossing { early: 1, late: 3 }]
}

test "a line that doubles back over itself isn't ready" {
  expect Plot(tour_of(points_at([(0, 0), (20, 0), (10, 0), (10, 30)]))) is none
}

test "nor is one whose only fault is between strokes that follow each other" {
  tour = tour_of(points_at([(0, 0), (100, 0), (50, 0)]))
  expect find_crossings(tour).map(it => (it.early, it.late)).sorted() == [(0, 1), (0, 2)]
  expect Plot(tour) is none
}

test "a plot needs three points, and may run straight on or turn as sharply as it likes" {
  points = points_at([(0, 0), (4000, 0), (0, 1)])
  expect Plot(tour_of(points[..each(0..3)])) is none
  expect Plot(tour_of(points)) is not none
  expect Plot(tour_of(points_at([(0, 0), (50, 0), (100, 0), (0, 9)]))) is not none
}

test "a line that passes through one spot twice isn't ready" {
  expect Plot(tour_of(points_at([(0, 0), (5, 5), (9, 0), (9, 9), (5, 5), (0, 9)]))) is none
}

type Count = Int where 0 <= it <= 30

test "the sweep finds what trying every pair does, once each" (seed: u16, count: Count) {
  tour = tour_of(random_points(seed, count, each(6, 4000)))
  expect find_crossings(tour).map(it => (it.early, it.late)).sorted() == crossed_pairs(tour.stops())
}
