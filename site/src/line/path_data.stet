// Writes points as the `d` of an SVG path. The page and the saved file both use these.
import ./geometry { Point }
import ./tour { Tour }

// The whole line: one move to its start, a stroke to each other point, and a Z that closes it.
pub fn closed_line(tour: Tour) -> Text {
  if tour.size() == 0 { "" } else { open_line(tour, tour.size()) + "Z" }
}

// The line as far as its first `count` points.
pub fn open_line(tour: Tour, count: Int) -> Text {
  var path = ""
  for place in 0..count {
    point = tour.stop(place)
    path.add(if place == 0 { "M{point.x} {point.y}" } else { "L{point.x} {point.y}" })
  }

  path
}

// A stroke of no length at each point, which round caps turn into a dot.
pub fn dots(points: [Point]) -> Text {
  var path = ""
  for point in points { path.add("M{point.x} {point.y}h0") }
  path
}
