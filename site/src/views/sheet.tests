import ../line/crossings { find_crossings }
import ../line/samples { points_at, tour_of }

test "just the strokes that cross are marked" {
  bow_tie = tour_of(points_at([(0, 0), (30, 40), (30, 0), (0, 40)]))
  expect crossed_strokes(bow_tie, find_crossings(bow_tie)) == "M0 0L30 40M30 0L0 40"
}
