import test_tabs { BrowserTab, css, open_blank_tab, open_tab, role }
import ./shelves { choose_and_keep, click_keep, newest_toast, open_with_triangles }
import ./visits {
  in_order, line_points, open_sketch, path_of, points_in, says_unsaved, status, wait_for_line,
  wait_until,
}

with test_tabs

test "the line grows in stages, and ends up closed and through every point once" {
  set_time_limit(120s)
  tab = open_tab("/")
  expect tab.texts(css("[aria-current=step]")) == ["Scatter"]
  scattered = points_in(path_of(tab, ".points"))
  expect status(tab) == "Scattering {scattered.size.with_commas()} points by darkness"

  wait_until(tab, "Joining")
  spaced = points_in(path_of(tab, ".points"))
  expect spaced.size == scattered.size and spaced != scattered

  wait_until(tab, "Untangling")
  expect path_of(tab, ".crossed") != ""

  wait_for_line(tab)
  expect tab.count(css(".crossed")) == 0 and tab.count(css(".progress .done")) == 4
  expect path_of(tab, ".line").ends_with("Z") and path_of(tab, ".line").count("M") == 1
  expect in_order(line_points(tab)) == in_order(spaced)
  expect Set.of(spaced).size == spaced.size
}

test "a reload brings back the choices, the plotter and every frozen point" {
  set_time_limit(120s)
  tab = open_sketch()
  tab.click("Freeze the eyes")
  tab.click(role(:tab, "Eyes"))
  tab.type("Gaze", "-100")
  tab.click("A3")
  points = points_in(path_of(tab, ".points"))
  tab.reload()
  expect points_in(path_of(tab, ".points")) == points
  expect tab.texts(css(".segmented [aria-pressed=true]")) == ["Sketch", "A3"]

  tab.click("Thaw the eyes")
  tab.reload()
  expect tab.count(css(".frozen")) == 0 and points_in(path_of(tab, ".points")) != points
}

test "Reset puts back the face and the lamp, and leaves the detail and what's frozen" {
  set_time_limit(120s)
  tab = open_sketch()
  tab.click("Glum")
  tab.click("Freeze the eyes")
  tab.click("Reset")
  expect tab.texts(css("[aria-pressed=true]")) == ["Warm", "Sketch", "A4"]
  expect tab.count(css(".frozen")) == 2
}

test "saved choices that are out of range give the first face" {
  set_time_limit(120s)
  tab = open_blank_tab()
  tab.store(:local, "choices", `{"face":{"mouth":{"smile":900}}}`)
  tab.visit("/")
  expect tab.value("Curve") == "60"
}

test "a change in another tab leaves this tab's portrait alone" {
  set_time_limit(120s)
  tab = open_sketch()
  tab.click("Freeze the eyes")
  other = open_tab("/")
  other.click("Glum")
  other.click("Thaw the eyes")
  expect tab.value("Curve") == "60" and tab.count(css(".frozen")) == 2
}

test "random use never breaks the page" {
  set_time_limit(120s)
  tab = open_sketch()
  tab.set_frame_rate(2)
  tab.run_random_steps(30)
}

test "the page fits a phone, and brings the sheet back into view to draw on it" {
  set_time_limit(120s)
  tab = open_sketch()
  tab.resize(360, 740)
  expect not tab.overflows_horizontally(css("html"))
  tab.click("A3")
  expect tab.bounding_box(css(".sheet")).y < -100.0
  tab.click("Freeze a circle")
  expect tab.bounding_box(css(".sheet")).y > -1.0
}

const main_buttons: List<Text> = ["Save as SVG", "Save as G-code", "Keep this take"]

// The button is wholly in a 1280 by 800 window, and no message lies over any of it.
fn is_in_the_clear(tab: BrowserTab, button: Str) -> Bool {
  box = tab.bounding_box(button)
  (right, bottom) = (box.x + box.width, box.y + box.height)
  box.y >= 0.0
    and bottom <= 800.0
    and tab.bounding_boxes(css(".toast, .unsaved, #notices")).all(
      it => it.x >= right or it.x + it.width <= box.x or it.y >= bottom or it.y + it.height <= box.y
    )
}

fn can_see_both_opens(tab: BrowserTab) -> Bool {
  [1, 2].all(side => is_in_the_clear(tab, css(".compared:nth-child({side}) button", text: "Open")))
}

test "in a 1280 by 800 window, no message covers a button that saves, keeps or opens" {
  set_time_limit(900s)
  tab = open_tab("/")
  tab.resize(1280, 800)
  wait_for_line(tab)
  tab.click("Save as SVG")
  tab.click("Save as G-code")
  click_keep(tab)
  expect tab.count(css(".toast")) == 3 and tab.bounding_box(css(".sheet")).y == 20.0
  for button in main_buttons { expect is_in_the_clear(tab, button) }

  choose_and_keep(tab, "Wry")
  tab.click("Freeze the eyes")
  choose_and_keep(tab, "Glum")
  tab.click("Compare Take 1")
  tab.click("Compare Take 3")

  // Warnings pile up, since none makes way for another.
  for _ in 0..12 {
    tab.click(css(".compared:nth-child(1) button", text: "Open"))
    expect newest_toast(tab).ends_with("Thaw first.") and can_see_both_opens(tab)
  }
}

test "nor does the notice that the browser's storage is full" {
  set_time_limit(240s)
  tab = open_with_triangles(2)
  tab.resize(1280, 800)
  tab.set_storage_full(true)
  for choice in ["Wry", "A3", "A5"] {
    if says_unsaved(tab) { tab.click("Dismiss") }
    tab.click(choice)
    expect says_unsaved(tab)
    for button in main_buttons { expect is_in_the_clear(tab, button) }
  }

  tab.click("Compare Take 1")
  tab.click("Compare Take 2")
  expect says_unsaved(tab) and can_see_both_opens(tab)
  tab.click("Dismiss")
  expect not says_unsaved(tab) and tab.count(css(".compared")) == 2
}
