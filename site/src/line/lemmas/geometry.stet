// The algebra behind the claims about strokes.
part of geometry

proof fn stays_between(start: Int, end: Int, part: Int, whole: Int) {
  require whole > 0 and 0 <= part <= whole
  claim min(start, end) * whole <= between(start, end, part, whole) <= max(start, end) * whole
}

proof fn reaches_the_line_of(a: Stroke, b: Stroke, on_a: Int, on_b: Int, whole: Int) {
  require whole > 0 and 0 <= on_a <= whole
  require between(a.from.x, a.to.x, on_a, whole) == between(b.from.x, b.to.x, on_b, whole)
  require between(a.from.y, a.to.y, on_a, whole) == between(b.from.y, b.to.y, on_b, whole)
  claim not a.is_wholly_beside(b)

  // Which side a place is on changes steadily along `a`, and it's zero at the shared place.
  spec across = between(a.from.x, a.to.x, on_a, whole) - b.from.x * whole
  spec down = between(a.from.y, a.to.y, on_a, whole) - b.from.y * whole
  spec side = between(b.side_of(a.from), b.side_of(a.to), on_a, whole)
  prove across == (b.to.x - b.from.x) * on_b and down == (b.to.y - b.from.y) * on_b
  prove side == (b.to.x - b.from.x) * down - (b.to.y - b.from.y) * across
  prove side == 0
  stays_between(b.side_of(a.from), b.side_of(a.to), on_a, whole)
}

// If going back along (x, y) gets to the same place as going on along (next_x, next_y), the two
// point in opposite ways.
proof fn runs_back(x: Int, y: Int, next_x: Int, next_y: Int, back: Int, on: Int) {
  require back >= 0 and on >= 0 and back + on > 0
  require next_x * on == -x * back and next_y * on == -y * back
  claim x * next_y == y * next_x and x * next_x + y * next_y <= 0
}

// Points that are each in line with a stroke are in line with one another.
pub proof fn one_row(row: Stroke, points: [Point]) {
  require row.from != row.to and every point in points { row.side_of(point) == 0 }
  claim are_in_a_row(points)
}

// The square root of a number of any size, rounded down.
spec fn root(square: Int) -> Int {
  require square >= 0
  decreases square
  claim result >= 0 and result * result <= square < (result + 1) * (result + 1)

  if square == 0 { return 0 }
  even = 2 * root(square / 4)
  if (even + 1) * (even + 1) <= square { even + 1 } else { even }
}

proof fn root_scales(square: Int, whole: Int, slices: Int) {
  require slices >= 1 and whole >= 0 and whole * whole <= square < (whole + 1) * (whole + 1)
  claim whole * slices <= root(square * slices * slices) < (whole + 1) * slices

  prove (whole * slices) * (whole * slices) <= square * slices * slices
}

// A stroke is as long in either direction.
pub proof fn either_way(a: Point, b: Point, slices: Int) {
  require slices >= 1

  about fine_distance(a, b, slices)
  claim fine_distance(a, b, slices) == fine_distance(b, a, slices)
}
