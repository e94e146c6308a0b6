// A freeze holds the same points, however soon it's asked for.
import test_tabs { BrowserTab, css, open_tab, role }
import ./visits { figures, in_eyes, line_points, note, path_of, status, wait_for_line, wait_until }

with test_tabs

fn is_scattering(tab: BrowserTab) -> Bool { status(tab).starts_with("Scattering") }

fn freeze_eyes_at_once(tab: BrowserTab) {
  expect is_scattering(tab)
  tab.click("Freeze the eyes")
}

fn open_with_finished_eyes() -> BrowserTab {
  tab = open_tab("/")
  wait_for_line(tab)
  tab.click("Freeze the eyes")
  tab
}

test "eyes that are frozen during Scatter or Space are those of the finished line" {
  set_time_limit(120s)
  patient = open_with_finished_eyes()
  for stage in ["Scattering", "Spacing"] {
    tab = open_tab("/", browser: stage)
    wait_until(tab, stage)
    tab.click("Freeze the eyes")
    wait_for_line(tab)
    expect note(tab) == "Holding 865 points still."
    expect figures(tab) == ["12 min 54 s", "16,047", "17.3 m"]
    expect line_points(tab) == line_points(patient)
  }
}

test "eyes that are thawed and frozen again at once catch up with her head" {
  set_time_limit(120s)
  tab = open_with_finished_eyes()
  tab.click(role(:tab, "Pose"))
  tab.type("Turn", "20")
  tab.click("Thaw the eyes")
  freeze_eyes_at_once(tab)
  wait_for_line(tab)
  expect note(tab) == "Holding 1,084 points still."
  expect figures(tab) == ["11 min 46 s", "14,159", "15.8 m"]
}

test "a smile that's chosen straight after an early freeze comes after it" {
  set_time_limit(120s)
  tab = open_tab("/")
  freeze_eyes_at_once(tab)
  tab.click("Beaming")
  wait_for_line(tab)
  expect note(tab) == "Holding 865 points still."
  expect figures(tab) == ["13 min 2 s", "16,191", "17.3 m"]
}

test "a reload straight after an early freeze comes after it" {
  set_time_limit(120s)
  tab = open_tab("/")
  freeze_eyes_at_once(tab)
  tab.reload()
  wait_for_line(tab)
  expect note(tab) == "Holding 865 points still."
  expect figures(tab) == ["12 min 50 s", "16,037", "17.3 m"]
}

test "a circle that the keys freeze at once is spaced, and the frozen eyes don't move for it" {
  set_time_limit(120s)
  tab = open_with_finished_eyes()
  eyes = in_eyes(tab, line_points(tab))
  tab.click("Wry")
  tab.click("Freeze a circle")
  tab.press("down")
  expect is_scattering(tab)
  tab.press("enter")
  wait_for_line(tab)
  expect tab.count(css(".frozen")) == 3 and note(tab) == "Holding 952 points still."
  expect eyes.size == 865 and in_eyes(tab, line_points(tab)) == eyes
  expect figures(tab) == ["12 min 58 s", "15,988", "17.3 m"]
}

fn clicked_during(stage: Str, button: Str) -> BrowserTab {
  tab = open_tab("/", browser: button)
  wait_until(tab, stage)
  tab.click(button)
  tab
}

test "a freeze from Join onward takes hold at once, and leaves the line alone" {
  set_time_limit(120s)
  stage = each("Joining", "Untangling", "One line")

  // The line may grow during a click, so it's compared with the line after one that does nothing.
  untouched = clicked_during(stage, "Warm")
  line = path_of(untouched, ".line")
  untouched.close()
  tab = clicked_during(stage, "Freeze the eyes")
  expect note(tab) == "Holding 865 points still." and status(tab).starts_with(stage)
  expect path_of(tab, ".line") == line and line != ""
  expect tab.is_enabled("Save as SVG") == (stage == "One line")
}
