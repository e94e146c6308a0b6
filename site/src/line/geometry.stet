// Points on the sheet, and exact answers about the strokes between them. Coordinates are whole
// numbers, so no rounding can hide a crossing.

import json { Json }

part lemmas/geometry

pub const sheet_width = 4000
pub const sheet_height = 5000

// Lengths are counted in ticks, and this many make one unit of the sheet.
pub const ticks_per_unit = 1000

pub type Across = Int where 0 <= it <= sheet_width
pub type Down = Int where 0 <= it <= sheet_height
pub type Ticks = Int where 0 <= it <= 7000 * ticks_per_unit

pub data Point is Json { x: Across, y: Down }

// The point of the sheet that's nearest to a place, which may be off its edge.
pub fn Point.nearest(x: F64, y: F64) -> Point {
  Point {
    x: x.round().to_int_clamped(0, sheet_width),
    y: y.round().to_int_clamped(0, sheet_height),
  }
}

pub fn squared_distance(a: Point, b: Point) -> Int {
  (a.x - b.x) * (a.x - b.x) + (a.y - b.y) * (a.y - b.y)
}

// The straight distance, rounded down to a whole tick.
pub fn distance(a: Point, b: Point) -> Ticks {
  spec exact_square = squared_distance(a, b) * ticks_per_unit * ticks_per_unit
  claim result * result <= exact_square < (result + 1) * (result + 1)

  (squared_distance(a, b) * ticks_per_unit * ticks_per_unit).isqrt()
}

// The same distance with each tick cut into slices, rounded down to a whole one. With enough of
// them, this is as near as you like to the true distance.
pub spec fn fine_distance(a: Point, b: Point, slices: Int) -> Int {
  opaque

  require slices >= 1
  claim distance(a, b) * slices <= result < (distance(a, b) + 1) * slices by {
    root_scales(squared_distance(a, b) * ticks_per_unit * ticks_per_unit, distance(a, b), slices)
  }

  root(squared_distance(a, b) * ticks_per_unit * ticks_per_unit * slices * slices)
}

// The distance in units, for searches and estimates, where the last digit doesn't matter.
pub fn rough_distance(a: Point, b: Point) -> F64 { F64(squared_distance(a, b)).sqrt() }

// A straight piece of the line.
pub data Stroke { from: Point, to: Point }

pub fn Stroke.left(self) -> Int { min(@from.x, @to.x) }
pub fn Stroke.right(self) -> Int { max(@from.x, @to.x) }
pub fn Stroke.top(self) -> Int { min(@from.y, @to.y) }
pub fn Stroke.bottom(self) -> Int { max(@from.y, @to.y) }

// This is positive on one side of the stroke, negative on the other, and zero in line with it.
pub fn Stroke.side_of(self, point: Point) -> Int {
  (@to.x - @from.x) * (point.y - @from.y) - (@to.y - @from.y) * (point.x - @from.x)
}

// No three of the points make a triangle.
pub spec fn are_in_a_row(points: [Point]) -> Bool {
  every a in points {
    every b in points {
      every c in points { Stroke { from: a, to: b }.side_of(c) == 0 }
    }
  }
}

fn Stroke.is_wholly_beside(self, other: Stroke) -> Bool {
  (start, end) = (other.side_of(@from), other.side_of(@to))
  (start > 0 and end > 0) or (start < 0 and end < 0)
}

// Whether two strokes have any place in common. A touch counts, since on paper it looks the same as
// a crossing.
pub fn Stroke.meets(self, other: Stroke) -> Bool {
  @top() <= other.bottom()
    and other.top() <= @bottom()
    and @left() <= other.right()
    and other.left() <= @right()
    and not @is_wholly_beside(other)
    and not other.is_wholly_beside(self)
}

// Whether the stroke that follows this one runs back along it. A stroke of no length counts too.
pub fn Stroke.is_retraced_by(self, next: Stroke) -> Bool {
  onward = (@to.x - @from.x) * (next.to.x - @to.x) + (@to.y - @from.y) * (next.to.y - @to.y)
  onward <= 0 and @side_of(next.to) == 0
}

// The value that's `part` of the way from `start` to `end`, out of `whole`, and scaled up by
// `whole`.
spec fn between(start: Int, end: Int, part: Int, whole: Int) -> Int {
  start * (whole - part) + end * part
}

// Going `on_a` out of `whole` of the way along one stroke, and `on_b` of the way along the other,
// leads to the same place.
pub spec fn share_a_place(a: Stroke, b: Stroke, on_a: Int, on_b: Int, whole: Int) -> Bool {
  whole > 0
    and 0 <= on_a <= whole
    and 0 <= on_b <= whole
    and between(a.from.x, a.to.x, on_a, whole) == between(b.from.x, b.to.x, on_b, whole)
    and between(a.from.y, a.to.y, on_a, whole) == between(b.from.y, b.to.y, on_b, whole)
}

// No crossing is missed: if two strokes share any place, `meets` says so.
pub proof fn sharing_a_place_is_meeting(a: Stroke, b: Stroke, on_a: Int, on_b: Int, whole: Int) {
  require share_a_place(a, b, on_a, on_b, whole)
  claim a.meets(b)

  // The shared place is within both strokes' bounds, and on both of their lines.
  stays_between(a.from.x, a.to.x, on_a, whole)
  stays_between(a.from.y, a.to.y, on_a, whole)
  stays_between(b.from.x, b.to.x, on_b, whole)
  stays_between(b.from.y, b.to.y, on_b, whole)
  reaches_the_line_of(a, b, on_a, on_b, whole)
  reaches_the_line_of(b, a, on_b, on_a, whole)
}

// Nor is any doubling back: two strokes in turn share only their joint, unless `is_retraced_by`
// says otherwise.
pub proof fn sharing_more_is_retracing(
  a: Stroke,
  next: Stroke,
  on_a: Int,
  on_next: Int,
  whole: Int,
) {
  require a.to == next.from and share_a_place(a, next, on_a, on_next, whole)
  require on_a < whole or on_next > 0
  claim a.is_retraced_by(next)

  runs_back(
    a.to.x - a.from.x,
    a.to.y - a.from.y,
    next.to.x - a.to.x,
    next.to.y - a.to.y,
    whole - on_a,
    on_next,
  )
}
