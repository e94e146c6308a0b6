// What the page tests share: ways to wait for the line, and to read it back from the screen.
import json
import test_tabs { BrowserTab, becomes_true, css, open_blank_tab, open_tab, role }
import ./frozen { Frost }
import ./line/geometry { Point, Stroke }
import ./line/samples { crossed_pairs }
import ./line/stipple { Area }

// A sketch has far fewer points than usual, so it grows much sooner.
pub fn open_sketch() -> BrowserTab {
  tab = open_tab("/")
  tab.click("Sketch")
  tab
}

// Opens the page as if an earlier visit had frozen the whole sheet, with just these points on it.
pub fn open_with_only(points: [Point]) -> BrowserTab {
  areas = [800, 2500, 4200].flat_map(y => [1000, 3000].map(x => Area {
    center: Point { x, y },
    radius: 1500,
  }))

  tab = open_blank_tab()
  tab.store(:local, "frost", json.encode(Frost { areas, points }))
  tab.visit("/")
  tab
}

pub fn status(tab: BrowserTab) -> Text { tab.texts(css(".progress p")).join("") }

pub fn wait_until(tab: BrowserTab, status_start: Str) {
  expect becomes_true(10s, () => status(tab).starts_with(status_start))
}

pub fn wait_for_line(tab: BrowserTab) { wait_until(tab, "One line") }

pub fn path_of(tab: BrowserTab, selector: Literal) -> Text {
  tab.attribute(css(selector), "d") else panic("that isn't a path")
}

// The points that a line or a path of dots goes through.
pub fn points_in(path: Str) -> List<Point> {
  var points = List<Point>()
  for pair in path.replace("h0", "").replace("Z", "").replace("M", "L").split('L') {
    (x, some(y)) = pair.cut(' ') else continue
    points.push(Point { x: x.to_int() else panic("no x"), y: y.to_int() else panic("no y") })
  }

  points
}

pub fn line_points(tab: BrowserTab) -> List<Point> { points_in(path_of(tab, ".line")) }

pub fn in_order(points: [Point]) -> List<Point> { points.sorted_by(it => (it.x, it.y)) }

pub fn number(tab: BrowserTab, selector: Str, name: Str) -> Int {
  (tab.attribute(css(selector), name) else "").to_int() else panic("that isn't a number")
}

// A circle's center and radius.
pub fn measure(tab: BrowserTab, circle: Str) -> (Int, Int, Int) {
  (number(tab, circle, "cx"), number(tab, circle, "cy"), number(tab, circle, "r"))
}

// The points that are inside a circle as it's drawn on the sheet.
fn inside(tab: BrowserTab, circle: Str, points: [Point]) -> List<Point> {
  (x, y, radius) = measure(tab, circle)
  in_order(points.filter(it => (it.x - x).pow(2) + (it.y - y).pow(2) <= radius * radius))
}

pub fn in_eyes(tab: BrowserTab, points: [Point]) -> List<Point> {
  inside(tab, ".frozen:nth-of-type(1)", points) + inside(tab, ".frozen:nth-of-type(2)", points)
}

// The points that are inside each circle that's shown as frozen.
pub fn frozen_among(tab: BrowserTab, points: [Point]) -> List<Point> {
  var frozen = List<Point>()
  for place in 1..=tab.count(css(".frozen")) {
    frozen += inside(tab, ".frozen:nth-of-type({place})", points)
  }

  frozen
}

pub fn frozen_points(tab: BrowserTab) -> List<Point> {
  has_dots = tab.count(css(".points")) > 0
  frozen_among(tab, if has_dots { points_in(path_of(tab, ".points")) } else { line_points(tab) })
}

pub fn note(tab: BrowserTab) -> Text { tab.texts(css(".frost-note")).join("") }

// The drawing time, the number of points and the length.
pub fn figures(tab: BrowserTab) -> List<Text> { tab.texts(css(".figures dd")) }

fn strokes_of(points: [Point]) -> List<Stroke> {
  List.filled_by(points.size, i => Stroke { from: points[i], to: points[(i + 1) % points.size] })
}

pub fn length_of(points: [Point]) -> F64 {
  var units = 0.0
  for it in strokes_of(points) {
    units += F64(it.to.x - it.from.x).hypot(F64(it.to.y - it.from.y))
  }

  units
}

pub fn crossing_count(points: [Point]) -> Int { crossed_pairs(points).size }

// How many characters of keys and values Chromium keeps for a site.
const quota = 5 * 1024 * 1024

// Fills the lasting storage with other data, until there's at most this much room. A key of Stet's
// own, which isn't listed, takes up to 200 characters of it.
pub fn leave_room(tab: BrowserTab, room: Int) {
  tab.store(:local, "filler", "")
  used = tab.stored_keys(:local).sum(key => key.size + (tab.stored(:local, key) else "").size)
  tab.store(:local, "filler", "x".repeat(quota - used - room))
}

// Fails the test if it says so more than once.
pub fn says_unsaved(tab: BrowserTab) -> Bool {
  count = tab.texts(role(:alert)).count(text => text.contains("Your changes couldn't be saved"))
  expect count <= 1
  count == 1
}
