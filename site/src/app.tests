import test_tabs { css, open_tab }
import ./visits { in_order, line_points, path_of, points_in, status, wait_for_line, wait_until }

with test_tabs

test "the line grows in stages, and ends up closed and through every point once" {
  set_time_limit(120s)
  tab = open_tab("/")
  expect tab.texts(css("[aria-current=step]")) == ["Scatter"]
  scattered = points_in(path_of(tab, ".points"))
  expect status(tab) == "Scattering {scattered.size.with_commas()} points by darkness"

  wait_until(tab, "Joining")
  spaced = points_in(path_of(tab, ".points"))
  expect spaced.size == scattered.size and spaced != scattered

  wait_until(tab, "Untangling")
  expect path_of(tab, ".crossed") != ""

  wait_for_line(tab)
  expect tab.count(css(".crossed")) == 0 and tab.count(css(".progress .done")) == 4
  expect path_of(tab, ".line").ends_with("Z") and path_of(tab, ".line").count("M") == 1
  expect in_order(line_points(tab)) == in_order(spaced)
  expect Set.of(spaced).size == spaced.size
}
