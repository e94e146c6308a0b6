import ../line/samples { points_at, random_points, tour_of }

// On A4, 2000 units are 90 mm.
const slow = Machine { paper: :a4, speed: 30, acceleration: 100 }

test "a square is four runs from rest to rest" {
  square = tour_of(points_at([(0, 0), (2000, 0), (2000, 2000), (0, 2000)]))
  expect meters(square, slow).is_near(0.36, 1e-9)

  // Each side takes 3 s at full speed, and loses 0.15 s at each end.
  expect schedule(square, slow).arrivals.map(it => it.to_fixed(2))
    == ["0.00", "3.30", "6.60", "9.90", "13.20"]
  expect schedule(square, Machine { ..slow, paper: :a3 }).seconds().to_fixed(2) == "18.53"
}

test "points along a side don't slow the pen, however near they are to a corner" {
  square =
    tour_of(points_at([(0, 0), (10, 0), (900, 0), (1990, 0), (2000, 0), (2000, 2000), (0, 2000)]))
  expect schedule(square, slow).seconds().is_near(13.2, 1e-9)
}

test "a short stroke never reaches the top speed" {
  // Half of 4 mm takes 0.2 s at 100 mm/s².
  expect stroke_seconds(4.0, 0.0, 0.0, slow).is_near(0.4, 1e-9)
}

test "a gentle corner is taken at the cosine of its turn" {
  tour = tour_of(points_at([(0, 0), (2000, 0), (3200, 1600)]))

  // The turn's cosine is 0.6, so the pen slows to 18 mm/s, which loses 0.024 s.
  expect schedule(tour, slow).arrivals[1].is_near(3.0 + 0.15 + 0.024, 1e-9)
}

test "the time is between flat out and stopping at every point" (seed: u16, machine: Machine) {
  tour = tour_of(random_points(seed, 20, each(8, 4000)))
  flat_out = meters(tour, machine) * 1000.0 / F64(machine.speed)
  stops = 20.0 * F64(machine.speed) / F64(machine.acceleration)
  expect flat_out < schedule(tour, machine).seconds() < flat_out + stops + 0.01
}

test "a time is rounded before it's put in words" {
  expect [0.0, 59.4, 59.6, 725.0, 3599.7, 4829.0, 7190.0].map(in_words)
    == ["0 s", "59 s", "1 min 0 s", "12 min 5 s", "1 h 0 min", "1 h 20 min", "2 h 0 min"]
}

test "the pen starts and ends at the first point, and is part of the way along a stroke between" {
  square = tour_of(points_at([(0, 0), (2000, 0), (2000, 2000), (0, 2000)]))
  plan = schedule(square, slow)
  expect plan.drawn_after(0.0, square) == points_at([(0, 0), (0, 0)])
  expect plan.drawn_after(4.95, square) == points_at([(0, 0), (2000, 0), (2000, 1000)])
  expect plan.drawn_after(99.0, square) == square.stops() + points_at([(0, 0)])
}
