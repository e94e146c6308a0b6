import random
import test_tabs { BrowserTab, css, open_blank_tab, role }
import ../visits { path_of, status, wait_for_line }

with test_tabs

fn open_on_phone() -> BrowserTab {
  tab = open_blank_tab()
  tab.add_touch_screen()
  tab.resize(390, 800)
  tab.visit("/")
  tab.tap("Sketch")
  wait_for_line(tab)
  tab
}

fn scrolled(tab: BrowserTab) -> F64 { -tab.bounding_box(css(".studio")).y }

// Scrolls the slider to the middle of the window, and gives the height of its track's middle.
fn bring_up(tab: BrowserTab, slider: Str) -> F64 {
  box = tab.bounding_box(slider)
  tab.scroll_by(css("html"), 0.0, box.y - 500.0)
  box.height / 2.0
}

// How far the middle of the knob is from the track's left end.
fn knob_of(tab: BrowserTab, slider: Str) -> F64 {
  [low, high] = ["min", "max"].map(
    name => (tab.attribute(slider, name) else "").to_float() else panic("no limit")
  ) else panic("there are two")
  amount = tab.value(slider).to_float() else panic("that isn't a number")
  8.0 + (tab.bounding_box(slider).width - 16.0) * (amount - low) / (high - low)
}

fn swipe_up(tab: BrowserTab, slider: Str, x: F64) {
  y = bring_up(tab, slider)
  before = scrolled(tab)
  tab.finger_down(slider, x, y)
  tab.finger_move(slider, x, y - 150.0)
  tab.finger_up()
  expect scrolled(tab) > before + 100.0
}

test "a swipe up the page leaves Curve, Speed and the line alone, even from the knob" {
  set_time_limit(240s)
  tab = open_on_phone()
  line = path_of(tab, ".line")
  always(
    () => status(tab).starts_with("One line"),
    () => {
      for x in [40.0, knob_of(tab, "Curve") - 2.0] {
        swipe_up(tab, "Curve", x)
        expect tab.value("Curve") == "60"
      }

      swipe_up(tab, "Speed", 40.0)
    },
  )

  expect tab.value("Speed") == "40" and path_of(tab, ".line") == line
  tab.tap("Save as G-code")
  expect tab.downloads()[0].text().contains("G1 Z0 F2400\n")
}

test "dragging the knob sideways sets it as it goes, and the line grows again" {
  set_time_limit(240s)
  tab = open_on_phone()
  line = path_of(tab, ".line")
  y = bring_up(tab, "Curve")
  tab.finger_down("Curve", knob_of(tab, "Curve"), y)
  tab.finger_move("Curve", 0.0, y)
  expect tab.texts(css(".sitter .reading"))[0] == "-100" and status(tab).starts_with("Scattering")
  tab.finger_up()
  wait_for_line(tab)
  expect tab.value("Curve") == "-100" and path_of(tab, ".line") != line
}

const sliders: List<(Text, List<Text>)> = [
  ("Smile", ["Curve", "Parted", "Smirk", "Pen", "Speed", "Acceleration"]),
  ("Eyes", ["Lids", "Gaze", "Brows"]),
  ("Pose", ["Turn", "Nod", "Tilt"]),
  ("Lamp", ["Across", "Height", "Fill light"]),
]

// All that a change to this slider would show in.
fn traces(tab: BrowserTab, slider: Str) -> List<Text?> {
  [
    tab.value(slider),
    tab.texts(css(".reading")).join(" "),
    status(tab),
    tab.stored(:local, "frost"),
    tab.stored(:local, "plotter"),
    tab.stored(:session, "work"),
  ]
}

test "no swipe that scrolls changes anything, on any slider, wherever it begins and wanders" {
  set_time_limit(480s)
  var rng = random.new(1)
  tab = open_on_phone()
  for (topic, names) in sliders {
    tab.tap(role(:tab, topic))
    for slider in names {
      before = traces(tab, slider)
      width = tab.bounding_box(slider).width
      for x in [knob_of(tab, slider) + 3.0, 1.0 + rng.float() * (width - 2.0)] {
        y = bring_up(tab, slider)
        first_scroll = scrolled(tab)

        // It wobbles, goes up or down at a slant, and then turns aside.
        rise = if rng.below(2) == 0 { 120.0 } else { -120.0 }
        tab.finger_down(slider, x, y)
        tab.finger_move(slider, x + rng.float() * 6.0 - 3.0, y)
        expect traces(tab, slider) == before
        tab.finger_move(slider, x + rng.float() * 160.0 - 80.0, y + rise)
        tab.finger_move(slider, rng.float() * width, y)
        if rng.below(4) == 0 { tab.cancel_touch() } else { tab.finger_up() }
        expect (scrolled(tab) - first_scroll).abs() > 50.0 and traces(tab, slider) == before
      }
    }
  }
}

test "after a swipe, a tap on the track, the keys and the mouse each still set the slider" {
  set_time_limit(240s)
  tab = open_on_phone()
  swipe_up(tab, "Curve", 40.0)
  tab.finger_down("Curve", 1.0, bring_up(tab, "Curve"))
  tab.finger_up()
  expect tab.value("Curve") == "-100" and tab.texts(css(".reading"))[0] == "-100"

  swipe_up(tab, "Curve", 40.0)
  tab.press_in("Curve", "right")
  expect tab.texts(css(".reading"))[0] == "-99"

  swipe_up(tab, "Curve", 40.0)
  tab.point_at("Curve", tab.bounding_box("Curve").width - 1.0, bring_up(tab, "Curve"))
  tab.pointer_down()
  expect tab.texts(css(".reading"))[0] == "100"
  tab.pointer_up()
}

test "a drag that the browser takes over puts the slider back" {
  set_time_limit(240s)
  tab = open_on_phone()
  y = bring_up(tab, "Speed")
  tab.finger_down("Speed", knob_of(tab, "Speed"), y)
  tab.finger_move("Speed", 200.0, y)
  expect tab.value("Speed") == "150"
  tab.cancel_touch()
  expect tab.value("Speed") == "40" and tab.texts(css(".panel .reading"))[1] == "40 mm/s"
}
