import test_tabs { BrowserTab, css, open_tab, role }
import ./visits { leave_room, note, open_sketch, says_unsaved, wait_for_line }

with test_tabs

fn dismiss(tab: BrowserTab) {
  expect says_unsaved(tab)
  tab.click(css("[role=alert] button", text: "Dismiss"))
  expect not says_unsaved(tab)
}

fn pressed(tab: BrowserTab) -> List<Text> { tab.texts(css("[aria-pressed=true]")) }

test "each change to the portrait that isn't stored brings the warning back, until one is" {
  set_time_limit(240s)
  tab = open_sketch()
  wait_for_line(tab)
  tab.set_storage_full(true)
  tab.click("Freeze the eyes")
  expect note(tab) == "Holding 323 points still."
  dismiss(tab)
  tab.click("Wry")
  dismiss(tab)
  tab.click("Freeze a circle")
  for key in ["down", "enter"] { tab.press(key) }
  expect note(tab) == "Holding 354 points still." and says_unsaved(tab)
  tab.click("Calm")
  expect says_unsaved(tab)

  tab.set_storage_full(false)
  tab.click("Glum")
  expect not says_unsaved(tab)
  visit = open_tab("/")
  expect pressed(visit) == ["Glum", "Sketch", "A4"] and note(visit) == "Holding 354 points still."
}

test "so does each change to the plotter" {
  set_time_limit(120s)
  tab = open_sketch()
  wait_for_line(tab)
  tab.set_storage_full(true)
  tab.click("A3")
  dismiss(tab)
  tab.click("A5")
  expect says_unsaved(tab)
}

test "the warning outlasts a reload, while a new visit still wouldn't get the tab's portrait" {
  set_time_limit(120s)
  tab = open_sketch()
  leave_room(tab, 200)
  tab.click("Freeze the eyes")
  tab.reload()
  expect note(tab) == "Holding 323 points still." and says_unsaved(tab)
  tab.click("Thaw the eyes")
  tab.reload()
  expect not says_unsaved(tab)
}
