// A freeze holds the same points, however soon it's asked for.
import random
import test_tabs { BrowserTab, becomes_true, css, open_tab, role, wait }
import ./line/geometry { Point }
import ./line/samples { knot }
import ./visits {
  figures, frozen_points, in_eyes, line_points, note, open_with_only, path_of, status,
  wait_for_line, wait_until,
}

with test_tabs

fn is_scattering(tab: BrowserTab) -> Bool { status(tab).starts_with("Scattering") }

fn freeze_eyes_at_once(tab: BrowserTab) {
  expect is_scattering(tab)
  tab.click("Freeze the eyes")
}

fn open_with_finished_eyes() -> BrowserTab {
  tab = open_tab("/")
  wait_for_line(tab)
  tab.click("Freeze the eyes")
  tab
}

test "eyes that are frozen during Scatter or Space are those of the finished line" {
  set_time_limit(480s)
  patient = open_with_finished_eyes()
  for stage in ["Scattering", "Spacing"] {
    tab = open_tab("/", browser: stage)
    wait_until(tab, stage)
    tab.click("Freeze the eyes")
    wait_for_line(tab)
    expect note(tab) == "Holding 865 points still."
    expect figures(tab) == ["12 min 54 s", "16,047", "17.3 m"]
    expect line_points(tab) == line_points(patient)
  }
}

test "eyes that are thawed and frozen again at once catch up with her head" {
  set_time_limit(120s)
  tab = open_with_finished_eyes()
  tab.click(role(:tab, "Pose"))
  tab.type("Turn", "20")
  tab.click("Thaw the eyes")
  freeze_eyes_at_once(tab)
  wait_for_line(tab)
  expect note(tab) == "Holding 1,084 points still."
  expect figures(tab) == ["11 min 46 s", "14,159", "15.8 m"]
}

test "a smile that's chosen straight after an early freeze comes after it" {
  set_time_limit(120s)
  tab = open_tab("/")
  freeze_eyes_at_once(tab)
  tab.click("Beaming")
  wait_for_line(tab)
  expect note(tab) == "Holding 865 points still."
  expect figures(tab) == ["13 min 2 s", "16,191", "17.3 m"]
}

test "a reload straight after an early freeze comes after it" {
  set_time_limit(120s)
  tab = open_tab("/")
  freeze_eyes_at_once(tab)
  tab.reload()
  wait_for_line(tab)
  expect note(tab) == "Holding 865 points still."
  expect figures(tab) == ["12 min 50 s", "16,037", "17.3 m"]
}

test "a circle that the keys freeze at once is spaced, and the frozen eyes don't move for it" {
  set_time_limit(120s)
  tab = open_with_finished_eyes()
  eyes = in_eyes(tab, line_points(tab))
  tab.click("Wry")
  tab.click("Freeze a circle")
  tab.press("down")
  expect is_scattering(tab)
  tab.press("enter")
  wait_for_line(tab)
  expect tab.count(css(".frozen")) == 3 and note(tab) == "Holding 952 points still."
  expect eyes.size == 865 and in_eyes(tab, line_points(tab)) == eyes
  expect figures(tab) == ["12 min 58 s", "15,988", "17.3 m"]
}

fn clicked_during(stage: Str, button: Str) -> BrowserTab {
  tab = open_tab("/", browser: button)
  wait_until(tab, stage)
  tab.click(button)
  tab
}

test "a freeze from Join onward takes hold at once, and leaves the line alone" {
  set_time_limit(120s)
  stage = each("Joining", "Untangling", "One line")

  // The line may grow during a click, so it's compared with the line after one that does nothing.
  untouched = clicked_during(stage, "Warm")
  line = path_of(untouched, ".line")
  untouched.close()
  tab = clicked_during(stage, "Freeze the eyes")
  expect note(tab) == "Holding 865 points still." and status(tab).starts_with(stage)
  expect path_of(tab, ".line") == line and line != ""
  expect tab.is_enabled("Save as SVG") == (stage == "One line")
}

type Step = smile | pose | lamp | detail | reset | reload | eyes | circle | thaw_circle

// Takes the steps that the seed draws, and gives the frozen points after each. `pause` is called
// before each freeze.
fn session(seed: Int, browser: Str, pause: fn(BrowserTab)) -> List<List<Point>> {
  var rng = random.new(seed), held = List<List<Point>>()
  var steps = Step.all[..] + [Step.eyes, :eyes, :circle, :circle]
  rng.shuffle(edit steps)
  tab = open_tab("/", browser: browser)
  tab.click("Sketch")
  for step in steps {
    match step {
      :smile => tab.click(["Calm", "Beaming", "Wry"][rng.below(3)])
      :pose => slide(tab, "Pose", "Turn", rng.below(71) - 35)
      :lamp => slide(tab, "Lamp", "Across", rng.below(161) - 80)
      :detail => tab.click("Study")
      :reset => tab.click("Reset")
      :reload => tab.reload()
      :eyes if tab.is_visible("Thaw the eyes") => tab.click("Thaw the eyes")
      :eyes => {
        pause(tab)
        tab.click("Freeze the eyes")
      }
      :circle => {
        tab.click("Freeze a circle")
        for _ in 0..=rng.below(6) { tab.press(["left", "up", "+"][rng.below(3)]) }
        pause(tab)
        tab.press("enter")
      }
      :thaw_circle => if tab.is_visible("Thaw the last circle") {
        tab.click("Thaw the last circle")
      }
    }

    held.push(frozen_points(tab))
  }

  wait_for_spacing(tab)
  held.push(frozen_points(tab))
  tab.close()
  held
}

fn slide(tab: BrowserTab, topic: Str, label: Str, amount: Int) {
  tab.click(role(:tab, topic))
  tab.type(label, "{amount}")
  tab.click(role(:tab, "Smile"))
}

fn wait_for_spacing(tab: BrowserTab) {
  expect becomes_true(10s, () => tab.count(css(".progress .done")) >= 2)
}

test "whatever comes before and after, a hasty hand freezes the same points as a patient one" {
  set_time_limit(480s)
  seed = each(0..4)
  var rng = random.new(seed)
  patient = session(seed, "patient", tab => wait_for_spacing(tab))

  // Scatter and Space last about 550 ms together.
  hasty = session(seed, "hasty", _ => wait(Duration.from_ms(rng.below(3) * rng.below(300))))
  expect patient.any(points => points.size > 400)
  for step, points in patient { expect hasty[step] == points }
}

test "a circle that's drawn by the pointer at once holds the points that it would at Join" {
  set_time_limit(120s)
  var held = List<List<Point>>()
  for stage in ["Joining", "Spacing", "Scattering"] {
    tab = open_tab("/", browser: stage)
    tab.click("Freeze a circle")
    tab.click("Sketch")
    tab.point_at(role(:img, "The portrait"), 1800.0, 2900.0)
    tab.pointer_down()
    wait_until(tab, stage)
    tab.pointer_up()
    held.push(frozen_points(tab))
    tab.close()
  }

  expect held[0].size > 50 and held.all(points => points == held[0])
}

test "a freeze takes hold at a dead end, and on the way to one" {
  set_time_limit(120s)
  (points, reason) =
    each((knot, "Untangling couldn't part"), (knot[..2].list(), "A loop can't be made"))
  tab = open_with_only(points)
  freeze_eyes_at_once(tab)
  expect tab.count(css(".frozen")) == 8
  wait_until(tab, reason)
  line = path_of(tab, ".line")
  tab.press_in("Freeze a circle", "enter")
  tab.press("down")
  tab.press("enter")
  expect tab.count(css(".frozen")) == 9 and note(tab) == "Holding {points.size} points still."
  expect status(tab).starts_with(reason) and path_of(tab, ".line") == line
}
