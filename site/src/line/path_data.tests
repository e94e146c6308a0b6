import ./samples { points_at }
import ./tour { Tour }

test "the line follows the tour's order, and closes" {
  tour = Tour(points_at([(1, 2), (30, 4), (5, 60)]), [2, 0, 1]) else panic("that's a valid order")
  expect closed_line(tour.stops()) == "M5 60L1 2L30 4Z"
  expect open_line(tour.stops()[..2]) == "M5 60L1 2"
  expect dots(tour.points) == "M1 2h0M30 4h0M5 60h0"
}
