import test_tabs { css, open_blank_tab, open_tab, role }
import ./visits {
  in_order, line_points, open_sketch, path_of, points_in, status, wait_for_line, wait_until,
}

with test_tabs

test "the line grows in stages, and ends up closed and through every point once" {
  set_time_limit(120s)
  tab = open_tab("/")
  expect tab.texts(css("[aria-current=step]")) == ["Scatter"]
  scattered = points_in(path_of(tab, ".points"))
  expect status(tab) == "Scattering {scattered.size.with_commas()} points by darkness"

  wait_until(tab, "Joining")
  spaced = points_in(path_of(tab, ".points"))
  expect spaced.size == scattered.size and spaced != scattered

  wait_until(tab, "Untangling")
  expect path_of(tab, ".crossed") != ""

  wait_for_line(tab)
  expect tab.count(css(".crossed")) == 0 and tab.count(css(".progress .done")) == 4
  expect path_of(tab, ".line").ends_with("Z") and path_of(tab, ".line").count("M") == 1
  expect in_order(line_points(tab)) == in_order(spaced)
  expect Set.of(spaced).size == spaced.size
}

test "a reload brings back the choices, the plotter and every frozen point" {
  set_time_limit(120s)
  tab = open_sketch()
  tab.click("Freeze the eyes")
  tab.click(role(:tab, "Eyes"))
  tab.type("Gaze", "-100")
  tab.click("A3")
  points = points_in(path_of(tab, ".points"))
  tab.reload()
  expect points_in(path_of(tab, ".points")) == points
  expect tab.texts(css(".segmented [aria-pressed=true]")) == ["Sketch", "A3"]

  tab.click("Thaw the eyes")
  tab.reload()
  expect tab.count(css(".frozen")) == 0 and points_in(path_of(tab, ".points")) != points
}

test "Reset puts back the face and the lamp, and leaves the detail and what's frozen" {
  set_time_limit(120s)
  tab = open_sketch()
  tab.click("Glum")
  tab.click("Freeze the eyes")
  tab.click("Reset")
  expect tab.texts(css("[aria-pressed=true]")) == ["Warm", "Sketch", "A4"]
  expect tab.count(css(".frozen")) == 2
}

test "saved choices that are out of range give the first face" {
  set_time_limit(120s)
  tab = open_blank_tab()
  tab.store(:local, "choices", `{"face":{"mouth":{"smile":900}}}`)
  tab.visit("/")
  expect tab.value("Curve") == "60"
}

test "a change in another tab leaves this tab's portrait alone" {
  set_time_limit(120s)
  tab = open_sketch()
  tab.click("Freeze the eyes")
  other = open_tab("/")
  other.click("Glum")
  other.click("Thaw the eyes")
  expect tab.value("Curve") == "60" and tab.count(css(".frozen")) == 2
}

test "random use never breaks the page" {
  set_time_limit(120s)
  tab = open_sketch()
  tab.set_frame_rate(2)
  tab.run_random_steps(30)
}

test "the page fits a phone, and brings the sheet back into view to draw on it" {
  set_time_limit(120s)
  tab = open_sketch()
  tab.resize(360, 740)
  expect not tab.overflows_horizontally(css("html"))
  tab.click("A3")
  expect tab.bounding_box(css(".sheet")).y < -100.0
  tab.click("Freeze a circle")
  expect tab.bounding_box(css(".sheet")).y > -1.0
}
