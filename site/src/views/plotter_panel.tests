import test_tabs { css, wait }
import ../line/samples { tour_of }
import ../plotter/machine { Machine }
import ../visits {
  crossing_count, figures, length_of, line_points, open_sketch, path_of, points_in, status,
  wait_for_line,
}

with test_tabs

test "saving waits for the last crossing, and waits again after a change" {
  set_time_limit(120s)
  tab = open_sketch()
  always(
    () => tab.is_disabled("Save as SVG") != status(tab).starts_with("One line")
      and tab.is_disabled("Save as G-code") == tab.is_disabled("Save as SVG"),
    () => wait_for_line(tab),
  )

  expect crossing_count(line_points(tab)) == 0
  tab.click("Warm")
  expect not tab.is_disabled("Save as SVG")
  tab.click("Wry")
  expect tab.is_disabled("Save as SVG")
    and tab.is_visible("Saving waits until no crossings remain.")
  expect figures(tab)[0] == "…" and figures(tab)[2] == "…"
}

test "the figures and the saved file are those of the line on the sheet" {
  set_time_limit(120s)
  tab = open_sketch()
  wait_for_line(tab)
  line = path_of(tab, ".line")
  tab.click("A3")
  tab.type("Pen", "7")
  tab.type("Speed", "25")
  tab.type("Acceleration", "300")
  expect path_of(tab, ".line") == line
  expect tab.texts(css(".panel .reading")) == ["0.7 mm", "25 mm/s", "300 mm/s²"]

  // On A3, a unit is 0.065 mm.
  points = line_points(tab)
  units = length_of(points)

  seconds =
    timing.schedule(tour_of(points), Machine { paper: :a3, speed: 25, acceleration: 300 }).seconds()
  time = in_words(seconds)
  expect figures(tab) == [time, points.size.with_commas(), "{(units * 0.000065).to_fixed(1)} m"]
  expect (tab.attribute(css(".line"), "stroke-width") else "").starts_with("10.76")

  tab.click("Save as SVG")
  [file] = tab.downloads() else panic("there should be one download")
  text = file.text()
  expect text.contains("d=\"{line}\"") and text.contains("width=\"297mm\"")
  expect text.contains("Estimated drawing time: {time}, at 25 mm/s and 300 mm/s².")
  expect tab.is_visible("Saved {file.name}")
}

test "the pen retraces the line in twenty seconds, and stops early if asked or if the face changes" {
  set_time_limit(120s)
  tab = open_sketch()
  expect tab.is_disabled("Watch the pen")
  wait_for_line(tab)
  points = line_points(tab)
  tab.set_frame_rate(4)
  tab.click("Watch the pen")
  wait(10s)
  drawn = points_in(path_of(tab, ".drawn"))
  expect points.size * 4 / 10 < drawn.size < points.size * 6 / 10
  expect drawn[..drawn.size - 1] == points[..drawn.size - 1]
  expect tab.has_text(css(".plotter-note"), "This much would take")
  wait(11s)
  expect tab.count(css(".drawn, .faint")) == 0

  tab.click("Watch the pen")
  wait(1s)
  tab.click("Stop the pen")
  wait(1s)
  expect tab.count(css(".drawn")) == 0

  tab.click("Watch the pen")
  wait(1s)
  tab.click("Glum")
  expect tab.count(css(".drawn")) == 0
  tab.set_frame_rate(60)
  wait_for_line(tab)
  expect tab.count(css(".drawn")) == 0 and not tab.is_disabled("Watch the pen")
}
