// Where the sheet and the shelf are, in windows of all sizes.
import random
import test_tabs { BrowserTab, css }
import ./shelves { choose_and_keep, open_with_triangles, take_figures }
import ./visits { figures, open_sketch, wait_for_line }

with test_tabs

fn top_of(tab: BrowserTab, target: Str) -> F64 { tab.bounding_box(target).y }

fn bottom_of(tab: BrowserTab, target: Str) -> F64 {
  box = tab.bounding_box(target)
  box.y + box.height
}

fn is_in_view(tab: BrowserTab, target: Str, window_height: Int) -> Bool {
  top_of(tab, target) >= 0.0 and bottom_of(tab, target) <= F64(window_height)
}

fn is_shelf_below_sheet(tab: BrowserTab) -> Bool {
  [".sheet", ".progress"].all(part => bottom_of(tab, css(part)) <= top_of(tab, css(".shelf")))
}

fn scroll_by(tab: BrowserTab, pixels: F64) { tab.scroll_by(css("html"), 0.0, pixels) }

fn expect_shelf_below_at_any_scroll(tab: BrowserTab) {
  scroll_by(tab, -100_000.0)
  loop {
    expect is_shelf_below_sheet(tab)
    before = top_of(tab, css(".shelf"))
    scroll_by(tab, 150.0)
    if top_of(tab, css(".shelf")) == before { return }
  }
}

fn expect_shelf_below_in_two_columns(tab: BrowserTab) {
  for (width, height) in [(721, 800), (768, 1024), (820, 1180), (844, 390), (1180, 800)] {
    tab.resize(width, height)
    expect_shelf_below_at_any_scroll(tab)
  }
}

test "in two columns, five takes are clear of the sheet, and Open brings it into view" {
  set_time_limit(480s)
  tab = open_sketch()
  tab.resize(1024, 768)
  for smile in ["Calm", "Warm", "Beaming", "Wry", "Glum"] { choose_and_keep(tab, smile) }
  tab.click("Go to the shelf")
  expect is_shelf_below_sheet(tab) and is_in_view(tab, css(".take:nth-of-type(3)"), 768)
  expect take_figures(tab)[2] == "Beaming, Sketch 5,997 points, 6 min 33 s"
  tab.click("Open Take 1")
  expect is_shelf_below_sheet(tab) and is_in_view(tab, css(".sheet"), 768)
  expect figures(tab)[1] == "5,915"
  expect_shelf_below_in_two_columns(tab)
}

test "in two columns, an empty shelf is clear of the sheet too" {
  set_time_limit(240s)
  tab = open_sketch()
  wait_for_line(tab)
  expect_shelf_below_in_two_columns(tab)
}

test "in two columns, the sheet stays beside the controls" {
  set_time_limit(120s)
  tab = open_sketch()
  tab.resize(1024, 768)
  wait_for_line(tab)
  scroll_by(tab, -100_000.0)
  scroll_by(tab, 400.0)
  expect top_of(tab, css(".studio")) == -400.0
  expect is_in_view(tab, "Speed", 768) and is_in_view(tab, css(".sheet"), 768)
}

// Both sides of each width at which the layout changes, and then some at random.
fn window_sizes(seed: Int) -> List<(Int, Int)> {
  var rng = random.new(seed)
  widths = [320, 720, 721, 1180, 1181, 2560] + List.filled_by(4, _ => 320 + rng.below(1400))
  widths.map(width => (width, 320 + rng.below(1100)))
}

test "in any window, the shelf is below the sheet, and Open shows as much of the sheet as fits" {
  set_time_limit(480s)
  count = each(1, 12)
  tab = open_with_triangles(count)
  tab.click("Open Take 1")
  for (width, height) in window_sizes(count) {
    tab.resize(width, height)
    expect_shelf_below_at_any_scroll(tab)
    tab.click("Open Take {count}")
    (top, bottom) = (top_of(tab, css(".sheet")), bottom_of(tab, css(".sheet")))
    shown = min(bottom, F64(height)) - max(top, 0.0)
    expect shown > min(bottom - top, F64(height)) - 1.0 and is_shelf_below_sheet(tab)
  }
}
