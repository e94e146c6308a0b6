import test_tabs { BrowserTab, css, wait }
import ../line/joining { join }
import ../line/samples { knot, points_at }
import ../line/stipple { Stipple }
import ../visits { crossing_count, length_of, line_points, open_sketch, path_of, points_in, status }

with test_tabs

test "the count of crossings and the saving are those of the line on the sheet" {
  set_time_limit(120s)
  tab = open_sketch()

  // A wait can pass several frames, so the first tangle is made again from the points that show.
  visits.wait_until(tab, "Joining")
  var stipple = Stipple()
  stipple.replace_free(points_in(path_of(tab, ".points")))
  first_tangle = join(stipple).stops()

  visits.wait_until(tab, "Untangling")
  crossings = crossing_count(line_points(tab))
  expect status(tab) == "Untangling, with {crossings.with_commas()} crossings left"

  visits.wait_for_line(tab)
  saving = 100.0 * (1.0 - length_of(line_points(tab)) / length_of(first_tangle))
  expect status(tab) == "One line with no crossings, {saving.to_fixed(0)}% shorter than its tangle"
}

fn has_given_up(tab: BrowserTab) -> Bool {
  tab.is_disabled("Save as SVG")
    and tab.is_disabled("Watch the pen")
    and tab.attribute(css(".progress p"), "aria-busy") == "false"
}

test "with too few points or a row of them, the page says why there's no line" {
  set_time_limit(120s)
  (count, reason) = each(
    (0, "A loop can't be made from 0 points."),
    (1, "A loop can't be made from 1 point."),
    (2, "A loop can't be made from 2 points."),
    (3, "These 3 points are in a row, so a loop would run back over itself."),
    (4, "These 4 points are in a row, so a loop would run back over itself."),
  )
  row = points_at([(1000, 900), (1100, 900), (1050, 900), (1300, 900)])[..count]
  tab = visits.open_with_only(row)
  wait(1s)
  expect status(tab) == "{reason} Thaw something, or change her pose."
  expect has_given_up(tab) and tab.is_visible("There's no line to save.")
  expect points_in(path_of(tab, ".points")) == row and path_of(tab, ".line") == ""
}

test "a knot that can't be undone is shown in red, and thawing gets a line again" {
  set_time_limit(120s)
  tab = visits.open_with_only(knot)
  visits.wait_until(tab, "Untangling couldn't part the red strokes.")
  expect has_given_up(tab) and crossing_count(line_points(tab)) == 1
  expect path_of(tab, ".crossed").count("M") == 2

  tab.click("Sketch")
  tab.click("Thaw everything")
  visits.wait_for_line(tab)
  expect not tab.is_disabled("Save as SVG") and line_points(tab).size > 4000
}

test "three points that aren't in a row are enough to watch and to save" {
  set_time_limit(120s)
  tab = visits.open_with_only(points_at([(2000, 3000), (2300, 3000), (2000, 3400)]))
  visits.wait_for_line(tab)
  expect status(tab) == "One line with no crossings, 0% shorter than its tangle"
  tab.click("Watch the pen")
  wait(1s)
  expect path_of(tab, ".drawn").starts_with("M2000 3000L")
  tab.click("Save as SVG")
  expect tab.downloads().size == 1
}
