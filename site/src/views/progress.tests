import test_tabs
import ../line/joining { join }
import ../line/stipple { Stipple }
import ../visits { crossing_count, length_of, line_points, open_sketch, path_of, points_in, status }

with test_tabs

test "the count of crossings and the saving are those of the line on the sheet" {
  set_time_limit(120s)
  tab = open_sketch()

  // A wait can pass several frames, so the first tangle is made again from the points that show.
  visits.wait_until(tab, "Joining")
  var stipple = Stipple()
  stipple.replace_free(points_in(path_of(tab, ".points")))
  first_tangle = join(stipple).stops()

  visits.wait_until(tab, "Untangling")
  crossings = crossing_count(line_points(tab))
  expect status(tab) == "Untangling, with {crossings.with_commas()} crossings left"

  visits.wait_for_line(tab)
  saving = 100.0 * (1.0 - length_of(line_points(tab)) / length_of(first_tangle))
  expect status(tab) == "One line with no crossings, {saving.to_fixed(0)}% shorter than its tangle"
}
