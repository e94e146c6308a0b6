import ./samples { have_a_common_place }

fn stroke(x1: Across, y1: Down, x2: Across, y2: Down) -> Stroke {
  Stroke { from: Point { x: x1, y: y1 }, to: Point { x: x2, y: y2 } }
}

test "a distance is rounded down to a tick" {
  expect distance(Point { x: 1, y: 2 }, Point { x: 4, y: 6 }) == 5000
  expect distance(Point { x: 0, y: 0 }, Point { x: 2, y: 2 }) == 2828
  expect distance(Point { x: 0, y: 0 }, Point { x: 4000, y: 5000 }) == 6_403_124
}

test "a place off the sheet is brought to its edge" {
  expect Point.nearest(-3.0, 9000.0) == Point { x: 0, y: 5000 }
  expect Point.nearest(1.6, 2.4) == Point { x: 2, y: 2 }
}

test "strokes meet if they cross, touch or overlap" {
  expect stroke(0, 0, 10, 10).meets(stroke(0, 10, 10, 0))
  expect stroke(0, 0, 10, 10).meets(stroke(5, 5, 9, 0))
  expect stroke(0, 0, 10, 10).meets(stroke(10, 10, 20, 0))
  expect stroke(0, 0, 10, 0).meets(stroke(4, 0, 20, 0))
}

test "strokes don't meet if they only come close, or are only in line" {
  expect not stroke(0, 0, 10, 10).meets(stroke(5, 4, 9, 0))
  expect not stroke(0, 0, 10, 10).meets(stroke(11, 11, 20, 20))
  expect not stroke(0, 0, 10, 10).meets(stroke(1, 0, 11, 10))
  expect not stroke(0, 0, 4000, 3999).meets(stroke(1, 1, 0, 50))
}

test "meeting doesn't depend on the order or the direction" (a: Stroke, b: Stroke) {
  expect a.meets(b) == b.meets(a)
  expect a.meets(b) == Stroke { from: a.to, to: a.from }.meets(b)
}

test "every pair of strokes on a small grid meets just if it has a common place" {
  grid = List.filled_by(16, i => Point { x: i % 4, y: i / 4 })
  strokes = grid.flat_map(from => grid.map(to => Stroke { from, to }))
  for a in strokes {
    for b in strokes {
      expect a.meets(b) == have_a_common_place(a.from, a.to, b.from, b.to)
    }
  }
}
