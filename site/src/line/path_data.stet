// Writes points as the `d` of an SVG path. The page and the saved file both use these.
import ./geometry { Point }

// Reads a path as a plotter would. After the M, the Ls part it into pairs of numbers, which have to
// be the stops and nothing else.
spec fn goes_through(path: [u8], stops: [Point]) -> Bool {
  if path.first() != 'M' { return false }
  pairs = path[1..].parts('L')
  pairs.size == stops.size and every place in 0..stops.size { names(pairs[place], stops[place]) }
}

spec fn names(pair: [u8], point: Point) -> Bool {
  numbers = pair.parts(' ')
  numbers.size == 2 and parsed_int(numbers[0]) == point.x and parsed_int(numbers[1]) == point.y
}

// The same, and then a Z goes back to the first stop.
pub spec fn goes_round(path: [u8], stops: [Point]) -> Bool {
  path.last() == 'Z' and goes_through(path[..path.size - 1], stops)
}

// One move to the first point, and a stroke to each of the others.
pub fn open_line(stops: [Point]) -> Text {
  claim stops.is_empty() or goes_through(result, stops)
  claim not result.has('"')

  var path = ""
  for place, point in stops {
    invariant if place == 0 { path == "" } else { goes_through(path, stops[..place]) }

    spec before = path
    path.add(if place == 0 { "M{point.x} {point.y}" } else { "L{point.x} {point.y}" })

    // Each stop adds one more pair, which reads back as that stop.
    prove place == 0 or path[1..] == before[1..] + ['L'] + pair_for(point)
    proof reads_back(point)
  }

  path
}

// The same, with a Z that goes back to the start.
pub fn closed_line(stops: [Point]) -> Text {
  claim stops.is_empty() or goes_round(result, stops)
  claim not result.has('"')

  if stops.is_empty() { "" } else { open_line(stops) + "Z" }
}

// A stroke of no length at each point, which round caps turn into a dot.
pub fn dots(points: [Point]) -> Text {
  var path = ""
  for point in points { path.add("M{point.x} {point.y}h0") }
  path
}

spec fn pair_for(point: Point) -> [u8] { signed_decimal(point.x) + [' '] + signed_decimal(point.y) }

proof fn reads_back(point: Point) {
  claim names(pair_for(point), point) and not pair_for(point).has('L')
}
