// Finds where a line crosses itself, and lets only a line with no crossings become a Plot.
import ./geometry { Stroke, share_a_place }
import ./stipple { are_distinct }
import ./tour { Tour }

// Two strokes that meet, named by the places that they leave.
pub data Crossing { early: Int, late: Int }

// Strokes that follow each other share a point, and so do the last and the first, but one mustn't
// run back along the other. Any other two must keep apart.
pub spec fn crosses(tour: Tour, early: Int, late: Int) -> Bool {
  if not (0 <= early < late < tour.size()) { return false }
  (a, b) = (tour.stroke(early), tour.stroke(late))
  if late == early + 1 { return a.is_retraced_by(b) }
  if early == 0 and late == tour.size() - 1 { return b.is_retraced_by(a) }
  a.meets(b)
}

pub spec fn is_untangled(tour: Tour) -> Bool {
  every late in 0..tour.size() {
    every early in 0..late { not crosses(tour, early, late) }
  }
}

// A stroke with its bounds worked out, since the sweep reads each one hundreds of times.
data Placed { place: Int, stroke: Stroke, left: Int, top: Int, bottom: Int }

fn placed(tour: Tour, place: Int) -> Placed {
  stroke = tour.stroke(place)
  Placed { place, stroke, left: stroke.left(), top: stroke.top(), bottom: stroke.bottom() }
}

// Sweeps from left to right, so that a stroke is compared only with those that start before it
// ends.
pub fn find_crossings(tour: Tour) -> List<Crossing> {
  claim every crossing in result { crosses(tour, crossing.early, crossing.late) }
  claim result.is_empty() == is_untangled(tour)

  strokes = from_left_to_right(tour)
  var found = List<Crossing>()
  for i in 0..strokes.size {
    invariant if found.is_empty() {
      every a in 0..i {
        every b in a + 1..strokes.size { not clash(strokes[a], strokes[b], tour.size()) }
      }
    }

    found.append(crossings_to_the_right(tour, strokes, i))
  }

  found
}

fn crossings_to_the_right(tour: Tour, strokes: [Placed], at: Int) -> List<Crossing> {
  proved require is_sweep(tour, strokes) and 0 <= at < strokes.size
  claim every crossing in result { crosses(tour, crossing.early, crossing.late) }
  claim if result.is_empty() {
    every b in at + 1..strokes.size { not clash(strokes[at], strokes[b], tour.size()) }
  }

  one = strokes[at]
  right = one.stroke.right()
  var found = List<Crossing>()
  for i in at + 1..strokes.size {
    other = strokes[i]
    if other.left > right { break }
    if other.top > one.bottom or other.bottom < one.top { continue }
    if clash(one, other, tour.size()) {
      found.push(Crossing { early: min(one.place, other.place), late: max(one.place, other.place) })
    }
  }

  found
}

fn clash(a: Placed, b: Placed, size: Int) -> Bool {
  (early, late) = if a.place < b.place { (a, b) } else { (b, a) }
  match late.place - early.place {
    0 => false
    1 => early.stroke.is_retraced_by(late.stroke)
    apart if apart == size - 1 => late.stroke.is_retraced_by(early.stroke)
    else => early.stroke.meets(late.stroke)
  }
}

// The list has the tour's strokes and no others, in order of their left ends.
spec fn is_sweep(tour: Tour, strokes: [Placed]) -> Bool {
  (every it in strokes { 0 <= it.place < tour.size() and it == placed(tour, it.place) })
    and every b in 0..strokes.size {
      every a in 0..b { strokes[a].left <= strokes[b].left }
    }
}

fn from_left_to_right(tour: Tour) -> List<Placed> {
  claim is_sweep(tour, result)
  claim every place in 0..tour.size() { result.has(placed(tour, place)) }

  var strokes = List.filled_by(tour.size(), place => placed(tour, place))
  strokes.sort_by(it => it.left)
  strokes
}

// A line that's ready for the plotter.
pub type Plot { pub readonly tour: Tour }
  claim @tour.size() >= 3 and is_untangled(@tour)

// The pen never goes over its own ink. If two strokes of a plot share a place, it's where one of
// them ends and the next begins.
pub proof fn ink_is_never_crossed(
  plot: Plot,
  early: Int,
  late: Int,
  on_early: Int,
  on_late: Int,
  whole: Int,
) {
  require 0 <= early < late < plot.tour.size()
  require share_a_place(plot.tour.stroke(early), plot.tour.stroke(late), on_early, on_late, whole)
  claim (late == early + 1 and on_early == whole and on_late == 0)
    or (early == 0 and late == plot.tour.size() - 1 and on_early == 0 and on_late == whole)

  spec (a, b) = (plot.tour.stroke(early), plot.tour.stroke(late))
  geometry.sharing_a_place_is_meeting(a, b, on_early, on_late, whole)
  if a.to == b.from and (on_early < whole or on_late > 0) {
    geometry.sharing_more_is_retracing(a, b, on_early, on_late, whole)
  }

  if b.to == a.from and (on_late < whole or on_early > 0) {
    geometry.sharing_more_is_retracing(b, a, on_late, on_early, whole)
  }
}

// Nor does it come to any point twice, since the strokes that leave there would meet.
pub proof fn repeats_no_point(plot: Plot) { claim are_distinct(plot.tour.points) }

// Returns none while any crossing remains, or if there are too few points for a loop.
pub fn Plot.new(tour: Tour) -> Plot? {
  claim (result is none) == (tour.size() < 3 or not is_untangled(tour))
  claim if result is some(plot) { plot.tour == tour }

  if tour.size() >= 3 and find_crossings(tour).is_empty() { Plot { tour } } else { none }
}
