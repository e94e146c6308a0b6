import ../line/geometry { Across, Down }
import ../line/samples { crossed_pairs, points_at, random_points, tour_of }

fn route_through(stops: [(Across, Down)], paper: Paper) -> Route {
  route(Plot(tour_of(points_at(stops))) else panic("that line crosses itself"), paper)
}

fn pairs(way: Route) -> List<(Int, Int)> { way.places.map(it => (it.x, it.y)) }

test "places are rounded to tenths from the bottom left corner, and an exact half goes up" {
  stops: List<(Across, Down)> = [(2000, 4010), (1010, 990), (3030, 1000)]
  expect pairs(route_through(stops, :a4))
    == [(105_000, 80_600), (60_500, 216_500), (151_400, 216_000)]
  expect pairs(route_through(stops, :letter))
    == [(108_000, 71_800), (63_400, 207_700), (154_300, 207_200)]
  expect pairs(route_through(stops, :a5))
    == [(74_000, 56_700), (42_300, 153_300), (107_000, 153_000)]
}

test "the sheet's corners are on the paper" {
  way = route_through([(0, 0), (4000, 0), (4000, 5000), (0, 5000)], :a3)
  expect pairs(way) == [(18_500, 372_500), (278_500, 372_500), (278_500, 47_500), (18_500, 47_500)]
}

test "a line keeps its exact places if rounding would merge two points" {
  way = route_through([(2000, 2500), (2001, 2500), (3000, 1000), (1000, 1000)], :a4)
  expect not way.is_rounded
  expect pairs(way)
    == [(105_000, 148_500), (105_045, 148_500), (150_000, 216_000), (60_000, 216_000)]
}

test "it does so too for a line that rounding would flatten, or make touch or cross itself" {
  stops = each<List<(Across, Down)>>(
    [(1000, 2500), (3000, 2500), (2000, 2501)],
    [(1000, 2500), (3000, 2500), (3000, 1000), (2000, 2499), (1000, 1000)],
    [(1000, 2500), (3000, 2498), (3000, 1000), (1200, 2499), (1000, 1000)],
  )

  expect not route_through(stops, :a4).is_rounded
}

test "a near miss is rounded, if rounding takes the point away from the stroke" {
  way = route_through([(1000, 2502), (3000, 2499), (3000, 1000), (1400, 2501), (1000, 1000)], :a4)
  expect way.is_rounded
}

test "whether a line is rounded depends on the paper" {
  stops: List<(Across, Down)> = [(1000, 2500), (3000, 2500), (2000, 2501)]
  expect route_through(stops, :a3).is_rounded and not route_through(stops, :a5).is_rounded
}

// The ticket's words, in floats. A place is a whole number of microns, so the small nudge decides
// only the exact halves.
fn model_tenths(point: Point, paper: Paper) -> Point {
  (width, height, drawing_width) = match paper {
    :a5 => (148.0, 210.0, 128.0)
    :a4 => (210.0, 297.0, 180.0)
    :letter => (215.9, 279.4, 180.0)
    :a3 => (297.0, 420.0, 260.0)
  }

  x = (width - drawing_width) / 2.0 + F64(point.x) / 4000.0 * drawing_width
  from_top = (height - drawing_width * 1.25) / 2.0 + F64(point.y) / 4000.0 * drawing_width
  Point.nearest(x * 10.0 + 1e-6, (height - from_top) * 10.0 + 1e-6)
}

test "a crowded line is rounded just when a slow model finds that it stays uncrossed" {
  paper = each(Paper.a5, :a4, :letter, :a3)
  var rounded_count = 0, exact_count = 0
  for seed in 0..1000 {
    stops = random_points(seed, 5, 30)
    plot = Plot(tour_of(stops)) else continue
    tenths = stops.map(point => model_tenths(point, paper))
    way = route(plot, paper)
    expect way.is_rounded == crossed_pairs(tenths).is_empty()
    if way.is_rounded {
      expect pairs(way) == tenths.map(it => (it.x * 100, it.y * 100))
      rounded_count += 1
    } else {
      exact_count += 1
    }
  }

  expect rounded_count > 10 and exact_count > 10
}
