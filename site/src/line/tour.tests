import ./samples { points_at, random_points, tour_of }

// A rectangle of 30 by 40, drawn along both of its diagonals.
fn bow_tie() -> Tour { tour_of(points_at([(0, 0), (30, 40), (30, 0), (0, 40)])) }

test "the length includes the stroke that closes the line" {
  expect bow_tie().length == 180_000
  expect bow_tie().stroke(3) == Stroke { from: Point { x: 0, y: 40 }, to: Point { x: 0, y: 0 } }
}

test "an order has to name every point exactly once" {
  points = points_at([(0, 0), (5, 0), (0, 5)])
  expect Tour(points, [2, 0, 1])?.places == [1, 2, 0]
  expect Tour(points, [0, 1]) is none
  expect Tour(points, [0, 1, 1]) is none
  expect Tour(points, [0, 1, 3]) is none
  expect Tour([], [])?.length == 0
}

test "a move that shortens the line is kept" {
  var tour = bow_tie()
  expect tour.try_move(Move { first: Span { from: 1, to: 3 } })
  expect tour.order == [0, 2, 1, 3] and tour.length == 140_000
}

test "a move that lengthens the line, or leaves it as long, is undone" {
  var tour = tour_of(points_at([(0, 0), (30, 0), (30, 40), (0, 40)]))
  expect not tour.try_move(Move { first: Span { from: 1, to: 3 } })
  expect not tour.try_move(Move { first: Span { from: 1, to: 4 } })
  expect tour.order == [0, 1, 2, 3] and tour.length == 140_000
}

test "a move is judged as a whole, though its first span makes things worse" {
  var tour = tour_of(points_at([(0, 0), (20, 0), (30, 0), (10, 0), (40, 0), (20, 50)]))
  expect tour.try_move(Move { first: Span { from: 1, to: 3 }, second: Span { from: 1, to: 4 } })
  expect tour.order == [0, 3, 1, 2, 4, 5]
}

type Place = Int where 1 <= it <= 9

fn real_length(tour: Tour) -> F64 {
  var length = 0.0
  for place in 0..tour.size() {
    stroke = tour.stroke(place)
    length += F64(stroke.to.x - stroke.from.x).hypot(F64(stroke.to.y - stroke.from.y))
  }

  length
}

test "a kept move shortens the unrounded line too" (seed: u16, moves: List<[(Place, Place); 3]>) {
  var tour = tour_of(random_points(seed, 9, 6))
  for ends in moves {
    spans = ends.map(((a, b)) => Span { from: min(a, b), to: max(a, b) })
    before = real_length(tour)
    is_kept = tour.try_move(Move { first: spans[0], second: spans[1], third: spans[2] })
    expect if is_kept { real_length(tour) < before } else { real_length(tour) == before }
  }
}
