import test_tabs { BrowserTab, css, role }
import ../shelves { marked, open_with_triangles, titles, wait_for_shelf }
import ../visits { wait_for_line }

with test_tabs

fn tab_to(tab: BrowserTab, target: Str) {
  for _ in 0..20 {
    if tab.is_focused(target) { return }
    tab.press("tab")
  }

  panic("the Tab key never gets there")
}

fn press_by_keys(tab: BrowserTab, target: Str) {
  tab_to(tab, target)
  tab.press("enter")
  wait_for_shelf(tab)
}

test "the keys alone keep, compare, open and remove a take" {
  set_time_limit(240s)
  tab = open_with_triangles(1)
  wait_for_line(tab)
  tab.focus("Save as SVG")
  for button in ["Keep this take", "Go to the shelf", "Compare Take 1", "Compare Take 2"] {
    press_by_keys(tab, button)
  }

  tab_to(tab, css(".compared:nth-child(2) .zoomable-frame"))
  tab.press("escape")
  expect tab.is_focused("Compare Take 2")
  for _ in 0..3 { tab.press("shift+tab") }
  expect tab.is_focused("Compare Take 1")
  tab.press("enter")
  press_by_keys(tab, "Compare Take 2")
  press_by_keys(tab, css(".compared:nth-child(1) button", text: "Open"))
  expect marked(tab, "On the sheet") == ["Take 1"]

  press_by_keys(tab, "Remove Take 2")
  press_by_keys(tab, css("dialog button", text: "Remove"))
  expect titles(tab) == ["Take 1"] and tab.is_focused(role(:region, "Shelf"))
}

test "in a 1280 by 800 window the sheet is as large as ever, and keeping needs no scrolling" {
  set_time_limit(240s)
  tab = open_with_triangles(12)

  // The panel above the buttons is at its tallest while a second circle is being placed.
  tab.click("Freeze a circle")
  for key in ["down", "enter", "enter"] { tab.press(key) }
  expect tab.is_visible("Thaw everything") and tab.count(css(".circling")) == 1
  sheet = tab.bounding_box(css(".sheet"))
  expect sheet.y == 20.0 and sheet.width == 560.0
  for button in ["Keep this take", "Save as SVG", "Save as G-code", "Watch the pen"] {
    box = tab.bounding_box(button)
    expect box.y + box.height <= 800.0
  }

  expect not tab.overflows_horizontally(css("html"))
}
