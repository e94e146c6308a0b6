import test_tabs { BrowserTab, css, open_blank_tab }
import ../visits { path_of, status, wait_for_line }

with test_tabs

fn open_on_phone() -> BrowserTab {
  tab = open_blank_tab()
  tab.add_touch_screen()
  tab.resize(390, 800)
  tab.visit("/")
  tab.tap("Sketch")
  wait_for_line(tab)
  tab
}

fn scrolled(tab: BrowserTab) -> F64 { -tab.bounding_box(css(".studio")).y }

// Scrolls the slider to the middle of the window, and gives the height of its track's middle.
fn bring_up(tab: BrowserTab, slider: Str) -> F64 {
  box = tab.bounding_box(slider)
  tab.scroll_by(css("html"), 0.0, box.y - 500.0)
  box.height / 2.0
}

// How far the middle of the knob is from the track's left end.
fn knob_of(tab: BrowserTab, slider: Str) -> F64 {
  [low, high] = ["min", "max"].map(
    name => (tab.attribute(slider, name) else "").to_float() else panic("no limit")
  ) else panic("there are two")
  amount = tab.value(slider).to_float() else panic("that isn't a number")
  8.0 + (tab.bounding_box(slider).width - 16.0) * (amount - low) / (high - low)
}

fn swipe_up(tab: BrowserTab, slider: Str, x: F64) {
  y = bring_up(tab, slider)
  before = scrolled(tab)
  tab.finger_down(slider, x, y)
  tab.finger_move(slider, x, y - 150.0)
  tab.finger_up()
  expect scrolled(tab) > before + 100.0
}

test "a swipe up the page leaves Curve, Speed and the line alone, even from the knob" {
  set_time_limit(240s)
  tab = open_on_phone()
  line = path_of(tab, ".line")
  always(
    () => status(tab).starts_with("One line"),
    () => {
      for x in [40.0, knob_of(tab, "Curve") - 2.0] {
        swipe_up(tab, "Curve", x)
        expect tab.value("Curve") == "60"
      }

      swipe_up(tab, "Speed", 40.0)
    },
  )

  expect tab.value("Speed") == "40" and path_of(tab, ".line") == line
  tab.tap("Save as G-code")
  expect tab.downloads()[0].text().contains("G1 Z0 F2400\n")
}

test "dragging the knob sideways sets it as it goes, and the line grows again" {
  set_time_limit(240s)
  tab = open_on_phone()
  line = path_of(tab, ".line")
  y = bring_up(tab, "Curve")
  tab.finger_down("Curve", knob_of(tab, "Curve"), y)
  tab.finger_move("Curve", 0.0, y)
  expect tab.texts(css(".sitter .reading"))[0] == "-100" and status(tab).starts_with("Scattering")
  tab.finger_up()
  wait_for_line(tab)
  expect tab.value("Curve") == "-100" and path_of(tab, ".line") != line
}
