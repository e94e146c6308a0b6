import random
import test_tabs { BrowserTab, css, open_tab }
import ./choices { Choices }
import ./face/sitting { Lamp }
import ./shelves { stock }
import ./takes/examples { triangle }
import ./visits { leave_room, note, open_sketch, path_of, says_unsaved, wait_for_line }

with test_tabs

fn dismiss_warning(tab: BrowserTab) {
  expect says_unsaved(tab)
  tab.click(css("[role=alert] button", text: "Dismiss"))
  expect not says_unsaved(tab)
}

fn pressed(tab: BrowserTab) -> List<Text> { tab.texts(css("[aria-pressed=true]")) }

test "each change to the portrait that isn't stored brings the warning back, until one is" {
  set_time_limit(240s)
  tab = open_sketch()
  wait_for_line(tab)
  tab.set_storage_full(true)
  tab.click("Freeze the eyes")
  expect note(tab) == "Holding 323 points still."
  dismiss_warning(tab)
  tab.click("Wry")
  dismiss_warning(tab)
  tab.click("Freeze a circle")
  for key in ["down", "enter"] { tab.press(key) }
  expect note(tab) == "Holding 354 points still." and says_unsaved(tab)
  tab.click("Calm")
  expect says_unsaved(tab)

  tab.set_storage_full(false)
  tab.click("Glum")
  expect not says_unsaved(tab)
  visit = open_tab("/")
  expect pressed(visit) == ["Glum", "Sketch", "A4"] and note(visit) == "Holding 354 points still."
}

test "so does each change to the plotter" {
  set_time_limit(120s)
  tab = open_sketch()
  wait_for_line(tab)
  tab.set_storage_full(true)
  tab.click("A3")
  dismiss_warning(tab)
  tab.click("A5")
  expect says_unsaved(tab)
}

test "the warning outlasts a reload, while a new visit still wouldn't get the tab's portrait" {
  set_time_limit(120s)
  tab = open_sketch()
  leave_room(tab, 200)
  tab.click("Freeze the eyes")
  tab.reload()
  expect note(tab) == "Holding 323 points still." and says_unsaved(tab)
  tab.click("Thaw the eyes")
  tab.reload()
  expect not says_unsaved(tab)
}

type Change = smile | slider | head | reset | detail | eyes | circle | open | paper | speed

// `turn` counts the changes, so that a slider never comes back to a place where it has been.
fn make(tab: BrowserTab, change: Change, turn: Int) {
  match change {
    :smile => tab.click(if pressed(tab).has("Wry") { "Glum" } else { "Wry" })
    :slider => tab.type("Smirk", "{turn + 1}")
    :head => {
      tab.point_at(css(".stage"), 150.0, 200.0)
      tab.pointer_down()
      tab.point_at(css(".stage"), 160.0, 200.0)
      tab.pointer_up()
    }
    :reset => tab.click("Reset")
    :detail => tab.click(if pressed(tab).has("Study") { "Sketch" } else { "Study" })
    :eyes =>
      tab.click(if tab.is_visible("Thaw the eyes") { "Thaw the eyes" } else { "Freeze the eyes" })
    :circle => {
      tab.click("Freeze a circle")
      for _ in 0..=turn { tab.press("down") }
      tab.press("enter")
    }
    :open => tab.click("Open Take 1")
    :paper => tab.click(if pressed(tab).has("A3") { "A5" } else { "A3" })
    :speed => tab.type("Speed", "{turn + 50}")
  }
}

data Settings { portrait: List<Text>, plotter: List<Text> }

fn settings_of(tab: BrowserTab) -> Settings {
  face = tab.texts(css(".sitter .reading")) + [path_of(tab, ".clay path:nth-of-type(9)")]
  Settings {
    portrait: face
      + tab.texts(css("[aria-labelledby=detail-title] [aria-pressed=true]"))
      + ["{tab.count(css(".frozen"))} circles"],
    plotter: tab.texts(css("[aria-label=Paper] [aria-pressed=true], .panel .reading")),
  }
}

test "the warning comes with any change that a new visit lacks, and goes only when it should" {
  set_time_limit(480s)
  var rng = random.new(each(0..3)), is_warned = false, warning_count = 0
  tab = open_sketch()
  stock(tab, [triangle(60, choices: Choices { detail: :sketch, lamp: Lamp { fill: 90 } })])
  var changes = Change.all[..] + [Change.eyes, :paper, :speed, :slider]
  rng.shuffle(edit changes)
  for turn, change in changes {
    before = settings_of(tab)
    tab.set_storage_full(rng.below(3) > 0)
    make(tab, change, turn)
    tab.set_storage_full(false)

    visit = open_tab("/")
    (now, stored) = (settings_of(tab), settings_of(visit))
    visit.close()
    is_lost = (now.portrait != before.portrait and now.portrait != stored.portrait)
      or (now.plotter != before.plotter and now.plotter != stored.plotter)
    is_warned = is_lost or (is_warned and now != stored)
    expect says_unsaved(tab) == is_warned
    if is_lost { warning_count += 1 }
    if is_warned and rng.below(2) == 0 {
      dismiss_warning(tab)
      is_warned = false
    }
  }

  expect warning_count > 2
}
