import json
import random
import test_tabs { BrowserTab, css, open_blank_tab, role, wait }
import ../frozen { Frost }
import ../line/samples { points_at }
import ../visits {
  in_eyes, in_order, line_points, measure, note, number, open_sketch, path_of, points_in, status,
  wait_for_line,
}

with test_tabs

test "frozen eyes keep every point through another smile, lamp and level of detail" {
  set_time_limit(120s)
  tab = open_sketch()
  wait_for_line(tab)
  before = line_points(tab)
  tab.click("Freeze the eyes")
  eyes = in_eyes(tab, before)
  expect line_points(tab) == before
  expect eyes.size > 100 and note(tab) == "Holding {eyes.size} points still."

  tab.click("Beaming")
  tab.click(role(:tab, "Lamp"))
  tab.type("Across", "50")
  tab.click("Study")
  expect in_eyes(tab, points_in(path_of(tab, ".points"))) == eyes
  wait_for_line(tab)
  expect in_eyes(tab, line_points(tab)) == eyes and line_points(tab).size > before.size * 3 / 2

  tab.click("Thaw the eyes")
  expect tab.count(css(".frozen")) == 0
  expect not eyes.all(point => points_in(path_of(tab, ".points")).has(point))
}

test "eyes that are asked for in the middle of spacing never move once they're shown as frozen" {
  set_time_limit(120s)
  tab = open_sketch()
  wait(300ms)
  tab.click("Freeze the eyes")
  eyes = in_eyes(tab, points_in(path_of(tab, ".points")))
  wait_for_line(tab)
  expect eyes.size > 100 and in_eyes(tab, line_points(tab)) == eyes
}

test "uneven points from an earlier visit stay put when an early freeze overlaps them" {
  set_time_limit(120s)
  area = Area { center: Point { x: 2000, y: 2500 }, radius: 100 }
  points = points_at([(1990, 2500), (1991, 2500), (1991, 2501), (2060, 2440)])
  tab = open_blank_tab()
  tab.store(:local, "frost", json.encode(Frost { areas: [area], points }))
  tab.visit("/")
  tab.click("Freeze a circle")
  tab.press("down")
  expect status(tab).starts_with("Scattering")
  tab.press("enter")
  expect tab.count(css(".frozen")) == 2
  expect in_order(points_in(path_of(tab, ".points")).filter(it => area.holds(it))) == points
}

test "frozen eyes keep every point through Reset, a reload and the line that grows after it" {
  set_time_limit(120s)
  tab = open_sketch()
  tab.click("Glum")
  wait(300ms)
  tab.click("Freeze the eyes")
  eyes = in_eyes(tab, points_in(path_of(tab, ".points")))
  tab.click("Reset")
  tab.reload()
  wait_for_line(tab)
  expect eyes.size > 100 and in_eyes(tab, line_points(tab)) == eyes
}

test "the page says when the head has turned away from its frozen eyes" {
  set_time_limit(120s)
  tab = open_sketch()
  tab.click("Freeze the eyes")
  tab.click(role(:tab, "Pose"))
  tab.type("Turn", "20")
  expect note(tab).contains("Her head has moved")
  tab.type("Turn", "-12")
  expect not note(tab).contains("Her head has moved")
  tab.click(role(:tab, "Eyes"))
  expect tab.has_text(css(".controls"), "Her eyes are frozen")
}

const sheet = role(:img, "The portrait")

fn has_circle(tab: BrowserTab, x: Int, y: Int, radius: Int) -> Bool {
  [("cx", x), ("cy", y), ("r", radius)].all(
    ((name, it)) => (number(tab, ".frozen", name) - it).abs() <= 2
  )
}

test "a drag freezes a circle, even on a zoomed sheet, and only once it's been asked for" {
  set_time_limit(120s)
  tab = open_sketch()
  tab.click(sheet)
  expect tab.count(css(".frozen")) == 0
  if each(false, true) {
    tab.click("Zoom in")
    wait(250ms)
  }

  tab.click("Freeze a circle")
  tab.point_at(sheet, 1800.0, 2900.0)
  tab.pointer_down()
  tab.point_at(sheet, 2100.0, 3300.0)
  expect tab.count(css(".draft")) == 1
  tab.pointer_up()
  expect tab.count(css(".draft")) == 0 and has_circle(tab, 1800, 2900, 500)
}

test "a click freezes a small circle, and the last circle is thawed without the others" {
  set_time_limit(120s)
  tab = open_sketch()
  for x in [1000.0, 3000.0] {
    tab.click("Freeze a circle")
    tab.point_at(sheet, x, 2000.0)
    tab.pointer_down()
    tab.pointer_up()
  }

  tab.click("Thaw the last circle")
  expect has_circle(tab, 1000, 2000, 300)
  tab.click("Freeze the eyes")
  tab.click("Thaw everything")
  expect tab.count(css(".frozen")) == 0 and tab.is_visible("Freeze the eyes")
}

test "a circle that's interrupted freezes nothing" {
  set_time_limit(120s)
  tab = open_sketch()
  tab.click("Freeze a circle")
  tab.finger_down(sheet, 2000.0, 2000.0)
  tab.finger_move(sheet, 2600.0, 2000.0)
  expect tab.count(css(".draft")) == 1
  if each(false, true) {
    tab.cancel_touch()
  } else {
    tab.press("escape")
    tab.finger_up()
  }

  expect tab.count(css(".draft, .frozen")) == 0
}

test "a circle can be frozen without a mouse" {
  set_time_limit(120s)
  tab = open_sketch()
  tab.press_in("Freeze a circle", "enter")
  tab.press("down")
  tab.press("enter")
  expect tab.count(css(".frozen")) == 1
}

// Presses one key or the other, as someone who watches the circle would, until it's near enough.
fn steer(tab: BrowserTab, name: Str, wanted: Int, less: Str, more: Str) {
  for _ in 0..200 {
    short_by = wanted - number(tab, ".draft", name)
    if short_by.abs() < 25 { return }
    tab.press(if short_by > 0 { more } else { less })
  }

  panic("the keys never got there")
}

fn any_circle(seed: Int) -> (Int, Int, Int) {
  var rng = random.new(seed)
  (rng.below(4001), rng.below(5001), 80 + rng.below(1421))
}

test "the keys can freeze any circle that a pointer can, to about a millimeter" {
  set_time_limit(120s)
  (x, y, radius) = each(any_circle(0), any_circle(1), any_circle(2), (0, 5000, 80), (4000, 0, 1500))
  tab = open_sketch()
  tab.press_in("Freeze a circle", "enter")
  tab.press("up")
  steer(tab, "cx", x, "left", "right")
  steer(tab, "cy", y, "up", "down")
  steer(tab, "r", radius, "-", "+")
  (cx, cy, r) = measure(tab, ".draft")
  tab.press("enter")
  expect has_circle(tab, cx, cy, r) and tab.count(css(".draft")) == 0
}

test "a circle that the keys began can be canceled, or drawn by the pointer instead" {
  set_time_limit(120s)
  tab = open_sketch()
  tab.press_in("Freeze a circle", "down")
  tab.press("enter")
  tab.press("enter")
  expect tab.count(css(".draft, .frozen, .circling")) == 0

  tab.press("enter")
  tab.press("down")
  tab.press("escape")
  expect tab.count(css(".draft, .frozen, .circling")) == 0

  tab.press("enter")
  tab.press("down")
  tab.point_at(sheet, 1000.0, 2000.0)
  tab.pointer_down()
  tab.press("left")
  tab.pointer_up()
  expect has_circle(tab, 1000, 2000, 300)
}

fn drag_circle(tab: BrowserTab, from: (F64, F64), to: (F64, F64)) {
  tab.click("Freeze a circle")
  tab.point_at(sheet, from.0, from.1)
  tab.pointer_down()
  tab.point_at(sheet, to.0, to.1)
  tab.pointer_up()
}

test "a circle on her collar grows as it's dragged down past the bottom of the drawing" {
  set_time_limit(120s)
  tab = open_sketch()
  drag_circle(tab, (2000.0, 4700.0), (2000.0, 5500.0))
  expect number(tab, ".frozen", "r") is 798..=802
}

test "a circle reaches the pointer, whichever way it's dragged from any edge or the margin" {
  set_time_limit(120s)
  tab = open_sketch()
  var rng = random.new(1)
  for (x, y) in [
    (60.0, 2500.0), (3940.0, 2500.0), (2000.0, 60.0), (2000.0, 4900.0), (-150.0, 900.0),
  ] {
    for (right, down) in [(1.0, 0.0), (-1.0, 0.0), (0.0, 1.0), (0.0, -1.0)] {
      // The sheet is near the top of the window, which the pointer can't leave.
      length = if y < 100.0 { 240.0 } else { 250.0 + 400.0 * rng.float() }
      end = (x + right * length, y + down * length)
      drag_circle(tab, (x, y), end)
      (cx, cy, r) = measure(tab, ".frozen:last-of-type")
      expect F64(r).is_near((end.0 - F64(cx)).hypot(end.1 - F64(cy)), 2.0)
    }
  }
}

test "a click in the margin freezes a small circle on the edge, even if the hand shakes" {
  set_time_limit(120s)
  tab = open_sketch()
  drag_circle(tab, (-150.0, 4000.0), (-170.0, 4010.0))
  expect has_circle(tab, 0, 4000, 300)
}
