// Finds where a line crosses itself, and lets only a line with no crossings become a Plot.
import ./geometry { Stroke }
import ./tour { Tour }

// Two strokes that meet, named by the places that they leave.
pub data Crossing { early: Int, late: Int }

// Strokes that follow each other share a point, and so do the last and the first. Any other two
// must keep apart.
pub spec fn crosses(tour: Tour, early: Int, late: Int) -> Bool {
  0 <= early
    and early + 1 < late < tour.size()
    and not (early == 0 and late == tour.size() - 1)
    and tour.stroke(early).meets(tour.stroke(late))
}

pub spec fn is_untangled(tour: Tour) -> Bool {
  every late in 0..tour.size() {
    every early in 0..late { not crosses(tour, early, late) }
  }
}

// A stroke with its bounds worked out, since the sweep reads each one hundreds of times.
data Placed { place: Int, stroke: Stroke, left: Int, top: Int, bottom: Int }

fn placed(tour: Tour, place: Int) -> Placed {
  stroke = tour.stroke(place)
  Placed { place, stroke, left: stroke.left(), top: stroke.top(), bottom: stroke.bottom() }
}

// Sweeps from left to right, so that a stroke is compared only with those that start before it
// ends.
pub fn find_crossings(tour: Tour) -> List<Crossing> {
  claim every crossing in result { crosses(tour, crossing.early, crossing.late) }
  claim result.is_empty() == is_untangled(tour)

  strokes = from_left_to_right(tour)
  var found = List<Crossing>()
  for i in 0..strokes.size {
    invariant if found.is_empty() {
      every a in 0..i {
        every b in a + 1..strokes.size { not clash(strokes[a], strokes[b], tour.size()) }
      }
    }

    found.append(crossings_to_the_right(tour, strokes, i))
  }

  found
}

fn crossings_to_the_right(tour: Tour, strokes: [Placed], at: Int) -> List<Crossing> {
  proved require is_sweep(tour, strokes) and 0 <= at < strokes.size
  claim every crossing in result { crosses(tour, crossing.early, crossing.late) }
  claim if result.is_empty() {
    every b in at + 1..strokes.size { not clash(strokes[at], strokes[b], tour.size()) }
  }

  one = strokes[at]
  right = one.stroke.right()
  var found = List<Crossing>()
  for i in at + 1..strokes.size {
    other = strokes[i]
    if other.left > right { break }
    if other.top > one.bottom or other.bottom < one.top { continue }
    if clash(one, other, tour.size()) {
      found.push(Crossing { early: min(one.place, other.place), late: max(one.place, other.place) })
    }
  }

  found
}

fn clash(a: Placed, b: Placed, size: Int) -> Bool {
  a.stroke.meets(b.stroke) and 1 < (a.place - b.place).abs() < size - 1
}

// The list has the tour's strokes and no others, in order of their left ends.
spec fn is_sweep(tour: Tour, strokes: [Placed]) -> Bool {
  (every it in strokes { 0 <= it.place < tour.size() and it == placed(tour, it.place) })
    and every b in 0..strokes.size {
      every a in 0..b { strokes[a].left <= strokes[b].left }
    }
}

fn from_left_to_right(tour: Tour) -> List<Placed> {
  claim is_sweep(tour, result)
  claim every place in 0..tour.size() { result.has(placed(tour, place)) }

  var strokes = List.filled_by(tour.size(), place => placed(tour, place))
  strokes.sort_by(it => it.left)
  strokes
}

// A line that's ready for the plotter.
pub type Plot { pub readonly tour: Tour }
  claim is_untangled(@tour)

// Returns none while any crossing remains.
pub fn Plot.new(tour: Tour) -> Plot? {
  claim (result is none) == not is_untangled(tour)
  claim if result is some(plot) { plot.tour == tour }

  if find_crossings(tour).is_empty() { Plot { tour } } else { none }
}
