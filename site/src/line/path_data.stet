// Writes points as the `d` of an SVG path. The page and the saved file both use these.
import ./geometry { Point }

// Reads a path as a plotter would. After the M, the Ls part it into pairs of numbers, which have to
// be the stops and nothing else.
spec fn goes_through(path: [u8], stops: [Point]) -> Bool {
  if path.first() != 'M' { return false }
  pairs = path[1..].parts('L')
  pairs.size == stops.size and every place in 0..stops.size { names(pairs[place], stops[place]) }
}

spec fn names(pair: [u8], point: Point) -> Bool {
  numbers = pair.parts(' ')
  numbers.size == 2 and parsed_int(numbers[0]) == point.x and parsed_int(numbers[1]) == point.y
}

pub spec fn goes_round(path: [u8], stops: [Point]) -> Bool {
  path.last() == 'Z' and goes_through(path[..path.size - 1], stops)
}

// One move to the first point, and a stroke to each of the others.
pub fn open_line(stops: [Point]) -> Text {
  claim stops.is_empty() or goes_through(result, stops)
  claim not result.has('"')

  var path = ""
  for place, point in stops {
    invariant if place == 0 { path == "" } else { goes_through(path, stops[..place]) }

    spec before = path
    path.add(if place == 0 { "M{point.x} {point.y}" } else { "L{point.x} {point.y}" })
    proof {
      spec pair = signed_decimal(point.x) + [' '] + signed_decimal(point.y)
      reads_back(point)
      if place == 0 {
        prove path[1..] == pair
        parts_one(pair, 'L')
      } else {
        prove path[1..] == before[1..] + ['L'] + pair
        parts_join(before[1..], 'L', pair)
      }
    }
  }

  path
}

// The same, with a Z that goes back to the start.
pub fn closed_line(stops: [Point]) -> Text {
  claim stops.is_empty() or goes_round(result, stops)
  claim not result.has('"')

  if stops.is_empty() { "" } else { open_line(stops) + "Z" }
}

// A stroke of no length at each point, which round caps turn into a dot.
pub fn dots(points: [Point]) -> Text {
  var path = ""
  for point in points { path.add("M{point.x} {point.y}h0") }
  path
}

proof fn reads_back(point: Point) {
  spec pair = signed_decimal(point.x) + [' '] + signed_decimal(point.y)
  claim names(pair, point) and not pair.has('L')

  parts_join(signed_decimal(point.x), ' ', signed_decimal(point.y))
  int_reads_back(point.x, 0)
  int_reads_back(point.y, 0)
}
