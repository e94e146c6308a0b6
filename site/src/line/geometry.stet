// Points on the sheet, and exact answers about the strokes between them. Coordinates are whole
// numbers, so no rounding can hide a crossing.

import json { Json }

pub const sheet_width = 4000
pub const sheet_height = 5000

// Lengths are counted in ticks, and this many make one unit of the sheet.
pub const ticks_per_unit = 1000

pub type Across = Int where 0 <= it <= sheet_width
pub type Down = Int where 0 <= it <= sheet_height
pub type Ticks = Int where 0 <= it <= 7000 * ticks_per_unit

pub data Point is Json { x: Across, y: Down }

// The point of the sheet that's nearest to a place, which may be off its edge.
pub fn Point.nearest(x: F64, y: F64) -> Point {
  Point {
    x: x.round().to_int_clamped(0, sheet_width),
    y: y.round().to_int_clamped(0, sheet_height),
  }
}

pub fn squared_distance(a: Point, b: Point) -> Int {
  (a.x - b.x) * (a.x - b.x) + (a.y - b.y) * (a.y - b.y)
}

// The straight distance, rounded down to a whole tick.
pub fn distance(a: Point, b: Point) -> Ticks {
  spec exact_square = squared_distance(a, b) * ticks_per_unit * ticks_per_unit
  claim result * result <= exact_square < (result + 1) * (result + 1)

  (squared_distance(a, b) * ticks_per_unit * ticks_per_unit).isqrt()
}

// The distance in units, for searches and estimates, where the last digit doesn't matter.
pub fn rough_distance(a: Point, b: Point) -> F64 { F64(squared_distance(a, b)).sqrt() }

// A straight piece of the line.
pub data Stroke { from: Point, to: Point }

pub fn Stroke.left(self) -> Int { min(@from.x, @to.x) }
pub fn Stroke.right(self) -> Int { max(@from.x, @to.x) }
pub fn Stroke.top(self) -> Int { min(@from.y, @to.y) }
pub fn Stroke.bottom(self) -> Int { max(@from.y, @to.y) }

// This is positive on one side of the stroke, negative on the other, and zero in line with it.
pub fn Stroke.side_of(self, point: Point) -> Int {
  (@to.x - @from.x) * (point.y - @from.y) - (@to.y - @from.y) * (point.x - @from.x)
}

fn Stroke.is_wholly_beside(self, other: Stroke) -> Bool {
  (start, end) = (other.side_of(@from), other.side_of(@to))
  (start > 0 and end > 0) or (start < 0 and end < 0)
}

// Whether two strokes have any place in common. A touch counts, since on paper it looks the same as
// a crossing.
pub fn Stroke.meets(self, other: Stroke) -> Bool {
  @top() <= other.bottom()
    and other.top() <= @bottom()
    and @left() <= other.right()
    and other.left() <= @right()
    and not @is_wholly_beside(other)
    and not other.is_wholly_beside(self)
}

// The value that's `part` of the way from `start` to `end`, out of `whole`, and scaled up by
// `whole`.
spec fn between(start: Int, end: Int, part: Int, whole: Int) -> Int {
  start * (whole - part) + end * part
}

// No crossing is missed: if any fraction of the way along one stroke is the same place as any
// fraction of the way along another, `meets` says so.
pub proof fn sharing_a_place_is_meeting(a: Stroke, b: Stroke, on_a: Int, on_b: Int, whole: Int) {
  require whole > 0 and 0 <= on_a <= whole and 0 <= on_b <= whole
  require between(a.from.x, a.to.x, on_a, whole) == between(b.from.x, b.to.x, on_b, whole)
  require between(a.from.y, a.to.y, on_a, whole) == between(b.from.y, b.to.y, on_b, whole)
  claim a.meets(b)

  // The shared place is within both strokes' bounds, and on both of their lines.
  stays_between(a.from.x, a.to.x, on_a, whole)
  stays_between(a.from.y, a.to.y, on_a, whole)
  stays_between(b.from.x, b.to.x, on_b, whole)
  stays_between(b.from.y, b.to.y, on_b, whole)
  reaches_the_line_of(a, b, on_a, on_b, whole)
  reaches_the_line_of(b, a, on_b, on_a, whole)
}

proof fn stays_between(start: Int, end: Int, part: Int, whole: Int) {
  require whole > 0 and 0 <= part <= whole
  claim min(start, end) * whole <= between(start, end, part, whole) <= max(start, end) * whole
}

proof fn reaches_the_line_of(a: Stroke, b: Stroke, on_a: Int, on_b: Int, whole: Int) {
  require whole > 0 and 0 <= on_a <= whole
  require between(a.from.x, a.to.x, on_a, whole) == between(b.from.x, b.to.x, on_b, whole)
  require between(a.from.y, a.to.y, on_a, whole) == between(b.from.y, b.to.y, on_b, whole)
  claim not a.is_wholly_beside(b)

  // Which side a place is on changes steadily along `a`, and it's zero at the shared place.
  spec across = between(a.from.x, a.to.x, on_a, whole) - b.from.x * whole
  spec down = between(a.from.y, a.to.y, on_a, whole) - b.from.y * whole
  spec side = between(b.side_of(a.from), b.side_of(a.to), on_a, whole)
  prove across == (b.to.x - b.from.x) * on_b and down == (b.to.y - b.from.y) * on_b
  prove side == (b.to.x - b.from.x) * down - (b.to.y - b.from.y) * across
  prove side == 0
  stays_between(b.side_of(a.from), b.side_of(a.to), on_a, whole)
}
