import test_tabs { BrowserTab, css, role, wait }
import ../shelves {
  marked, newest_toast, open_with_three_takes, open_with_triangles, picture_of, remove,
}
import ../takes/examples { triangle }
import ../takes/shelving { key_for }
import ../visits { line_points, note, path_of }

with test_tabs

fn compare(tab: BrowserTab, first: Int, second: Int) {
  tab.click("Compare Take {first}")
  tab.click("Compare Take {second}")
}

fn is_comparing(tab: BrowserTab) -> Bool { tab.count(css("dialog.comparison")) == 1 }

// Where each drawing is in its frame, and how wide it is, to the nearest pixel.
fn views_of(tab: BrowserTab) -> List<(F64, F64, F64)> {
  wait(1s)
  frames = tab.bounding_boxes(css(".large-picture"))
  drawings = tab.bounding_boxes(css(".large-picture .drawing"))
  List.filled_by(
    2,
    i => (
      (drawings[i].x - frames[i].x).round(),
      (drawings[i].y - frames[i].y).round(),
      drawings[i].width.round(),
    ),
  )
}

test "two smiles are compared side by side, with one zoom, and nothing changes" {
  set_time_limit(900s)
  tab = open_with_three_takes()
  before = (path_of(tab, ".line"), note(tab), tab.stored(:local, "frost"))
  compare(tab, 1, 2)
  expect tab.texts(css(".differences tbody tr")) == ["Curve 60 35", "Smirk 0 −80"]
  expect tab.texts(css(".compared .caption")) == [
    "Take 1 Warm, Portrait 16,047 points, 12 min 54 s Open",
    "Take 2 Wry, Portrait 15,988 points, 12 min 58 s Open",
  ]

  expect path_of(tab, ".compared:nth-child(1) .drawing path") == picture_of(tab, 1)
  expect path_of(tab, ".compared:nth-child(2) .drawing path") == picture_of(tab, 2)
  [left, right] = tab.bounding_boxes(css(".large-picture")) else panic("there should be two")
  expect left.y == right.y and left.x + left.width < right.x and left.width > 450.0

  whole = views_of(tab)[0]
  mouth = css(".compared:nth-child(1) .zoomable-frame")
  tab.point_at(mouth, 220.0, 380.0)
  tab.double_click(mouth)
  zoomed = views_of(tab)
  expect zoomed[0] == zoomed[1] and zoomed[0].2 > 1.5 * whole.2
  tab.press_in(css(".compared:nth-child(2) .zoomable-frame"), "right")
  panned = views_of(tab)
  expect panned[0] == panned[1] and panned[0].0 < zoomed[0].0

  tab.press("escape")
  expect not is_comparing(tab) and marked(tab, "On the sheet") == ["Take 3"]
  expect (path_of(tab, ".line"), note(tab), tab.stored(:local, "frost")) == before
}

test "a take can be unpicked, and two with the same choices have no differences" {
  set_time_limit(120s)
  tab = open_with_triangles(3)
  tab.click("Compare Take 2")
  expect tab.is_visible("Now press Compare on another take.")
  tab.click("Compare Take 2")
  tab.click("Compare Take 3")
  expect not is_comparing(tab)
  tab.click("Compare Take 1")
  expect tab.texts(css(".compared h3")) == ["Take 1", "Take 3"]
  expect tab.is_visible("Only the lines. Their choices are the same.")
  tab.click("Close")
  expect not is_comparing(tab) and tab.count(css(".take [aria-pressed=true]")) == 0
}

test "Open closes the comparison, unless the take needs a thaw" {
  set_time_limit(120s)
  tab = open_with_triangles(2)
  compare(tab, 1, 2)
  tab.click(css(".compared:nth-child(2) button", text: "Open"))
  expect not is_comparing(tab) and line_points(tab) == triangle(2).plot.tour.stops()

  // This circle is on the triangles' tips.
  tab.click("Freeze a circle")
  for _ in 0..20 { tab.press("up") }
  tab.press("enter")
  compare(tab, 1, 2)
  expect tab.texts(css(".compared .title")) == ["Take 1 Needs a thaw", "Take 2 On the sheet"]
  tab.click(css(".compared:nth-child(1) button", text: "Open"))
  expect is_comparing(tab) and newest_toast(tab).ends_with("Thaw first.")
  expect line_points(tab) == triangle(2).plot.tour.stops()
}

test "a take that's removed, here or in another tab, is no longer compared" {
  set_time_limit(120s)
  tab = open_with_triangles(4)
  tab.click("Compare Take 1")
  remove(tab, 1)
  compare(tab, 2, 3)
  expect tab.texts(css(".compared h3")) == ["Take 2", "Take 3"]
  tab.store_file(key_for(3, "id"), none)
  wait(1s)
  expect not is_comparing(tab)
  tab.click("Compare Take 4")
  expect tab.texts(css(".compared h3")) == ["Take 2", "Take 4"]
}

test "on a phone, one take is above the other, and both are on screen" {
  set_time_limit(240s)
  tab = open_with_triangles(2)
  tab.resize(360, 740)
  expect not tab.overflows_horizontally(css("html"))
  tab.tap("Compare Take 1")
  tab.tap("Compare Take 2")
  [upper, lower] = tab.bounding_boxes(css(".large-picture")) else panic("there should be two")
  expect upper.x == lower.x and upper.width > 300.0
  expect 0.0 < upper.y and upper.y + upper.height < lower.y and lower.y + lower.height < 740.0
  expect not tab.overflows_horizontally(role(:dialog))

  // A pinch on one zooms both.
  (frame, whole) = (css(".compared:nth-child(2) .zoomable-frame"), views_of(tab)[0])
  tab.finger_down(frame, 130.0, 150.0)
  tab.finger_down(frame, 170.0, 150.0, finger: 2)
  tab.finger_move(frame, 250.0, 150.0, finger: 2)
  tab.finger_up(finger: 2)
  tab.finger_up()
  zoomed = views_of(tab)
  expect zoomed[0] == zoomed[1] and zoomed[0].2 > 2.0 * whole.2

  tab.tap(css(".compared:nth-child(2) button", text: "Open"))
  wait(1s)
  expect -1.0 < tab.bounding_box(css(".sheet")).y < 400.0
}
