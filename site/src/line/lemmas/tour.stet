// Why drawing a span backward changes the line's length only at the span's two ends.
part of tour

proof fn only_the_ends_change(
  points: [Point],
  after: [Int],
  before: [Int],
  span: Span,
  slices: Slices,
) {
  require span.from < span.to and is_reversal(after, before, span)

  spec new_ends =
    leg(points, after, span.from - 1, slices) + leg(points, after, span.to - 1, slices)
  spec old_ends =
    leg(points, before, span.from - 1, slices) + leg(points, before, span.to - 1, slices)
  claim closed_length(points, after, slices) - new_ends
    == closed_length(points, before, slices) - old_ends

  // The strokes before the span, after it and inside it each add up as they did.
  splits_around(points, after, span, slices)
  splits_around(points, before, span, slices)
  same_outside(points, after, before, span, 0, span.from - 1, slices)
  same_outside(points, after, before, span, span.to, before.size, slices)
  same_inside(points, after, before, span, span.to - 1 - span.from, slices)
}

proof fn splits(points: [Point], order: [Int], from: Int, middle: Int, to: Int, slices: Slices) {
  require from <= middle <= to
  decreases to - middle
  claim legs(points, order, from, to, slices)
    == legs(points, order, from, middle, slices) + legs(points, order, middle, to, slices)

  if middle < to { splits(points, order, from, middle, to - 1, slices) }
}

proof fn splits_around(points: [Point], order: [Int], span: Span, slices: Slices) {
  require span.from < span.to <= order.size
  claim closed_length(points, order, slices)
    == legs(points, order, 0, span.from - 1, slices)
      + leg(points, order, span.from - 1, slices)
      + legs(points, order, span.from, span.to - 1, slices)
      + leg(points, order, span.to - 1, slices)
      + legs(points, order, span.to, order.size, slices)

  splits(points, order, 0, span.to, order.size, slices)
  splits(points, order, 0, span.from, span.to - 1, slices)
}

proof fn same_outside(
  points: [Point],
  after: [Int],
  before: [Int],
  span: Span,
  from: Int,
  to: Int,
  slices: Slices,
) {
  require is_reversal(after, before, span) and 0 <= from <= to <= before.size
  require to < span.from or span.to <= from
  decreases to - from
  claim legs(points, after, from, to, slices) == legs(points, before, from, to, slices)

  if from < to {
    same_outside(points, after, before, span, from, to - 1, slices)
  }
}

// The span's first strokes are the ones that used to be its last, each drawn the other way.
proof fn same_inside(
  points: [Point],
  after: [Int],
  before: [Int],
  span: Span,
  count: Int,
  slices: Slices,
) {
  require is_reversal(after, before, span) and 0 <= count < span.to - span.from
  decreases count
  claim legs(points, after, span.from, span.from + count, slices)
    == legs(points, before, span.to - 1 - count, span.to - 1, slices)

  if count > 0 {
    spec start = span.to - 1 - count
    same_inside(points, after, before, span, count - 1, slices)
    splits(points, before, start, start + 1, span.to - 1, slices)
    prove leg(points, after, span.from + count - 1, slices) == leg(points, before, start, slices)
  }
}
