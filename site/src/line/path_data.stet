// Writes points as the `d` of an SVG path. The page and the saved file both use these.
import ./geometry { Point }

// One move to the first point, and a stroke to each of the others.
pub fn open_line(stops: [Point]) -> Text {
  var path = ""
  for place, point in stops {
    path.add(if place == 0 { "M{point.x} {point.y}" } else { "L{point.x} {point.y}" })
  }

  path
}

// The same, with a Z that goes back to the start.
pub fn closed_line(stops: [Point]) -> Text {
  if stops.is_empty() { "" } else { open_line(stops) + "Z" }
}

// A stroke of no length at each point, which round caps turn into a dot.
pub fn dots(points: [Point]) -> Text {
  var path = ""
  for point in points { path.add("M{point.x} {point.y}h0") }
  path
}
