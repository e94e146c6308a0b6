import random
import test_tabs { BrowserTab, css, open_blank_tab, open_tab, role }
import ./choices { Detail, Smile }
import ./face/lighting { light }
import ./face/sculpture { sculpt }
import ./face/sitting { Face, Lamp }
import ./line/geometry { Point }
import ./line/scatter { scatter }
import ./visits {
  frozen_among, frozen_points, leave_room, note, open_sketch, path_of, points_in, says_unsaved,
  wait_for_line,
}

with test_tabs

test "a reload keeps the frozen eyes, though another tab has thawed its own since" {
  set_time_limit(120s)
  tab = open_sketch()
  other = open_tab("/")
  tab.click("Freeze the eyes")
  before = sight_of(tab)
  other.click("Freeze the eyes")
  other.click("Thaw the eyes")
  tab.reload()
  expect before.circle_count == 2 and before.frozen.size > 100
  expect_to_start_from(tab, before)
}

test "a new visit doesn't put one tab's frozen eyes on another tab's head" {
  set_time_limit(120s)
  tab = open_sketch()
  other = open_tab("/")
  tab.click("Freeze the eyes")
  other.click(role(:tab, "Pose"))
  other.type("Turn", "30")
  visit = open_tab("/")
  visit.click(role(:tab, "Pose"))
  expect visit.value("Turn") == "30" and visit.count(css(".frozen")) == 0
}

test "a tab that has changed nothing comes back as it was, whatever another has done" {
  set_time_limit(120s)
  tab = open_sketch()
  tab.click("Freeze the eyes")
  untouched = open_tab("/")
  tab.click("Thaw the eyes")
  tab.click("Glum")
  untouched.reload()
  expect untouched.count(css(".frozen")) == 2 and untouched.value("Curve") == "60"
}

// What a tab shows of its portrait at any stage.
data Sight { pressed: List<Text>, circle_count: Int, frozen: List<Point> }

fn sight_of(tab: BrowserTab) -> Sight {
  Sight {
    pressed: tab.texts(css("[aria-pressed=true]")),
    circle_count: tab.count(css(".frozen")),
    frozen: frozen_points(tab),
  }
}

// A page that has just opened shows the frozen points, and a scatter that depends on every choice.
fn expect_to_start_from(tab: BrowserTab, sight: Sight) {
  expect sight_of(tab) == sight
  smile = Smile.all.first_where(it => sight.pressed.has(it.label)) else panic("no smile")
  detail = Detail.all.first_where(it => sight.pressed.has(it.label)) else panic("no detail")
  scattered = scatter(light(sculpt(Face { mouth: smile.mouth }), Lamp {}), detail.gap)
  var expected = Set.of(scattered)
  for point in frozen_among(tab, scattered) { _ = expected.swap_remove(point) }
  for point in sight.frozen { expected.add(point) }
  expect Set.of(points_in(path_of(tab, ".points"))) == expected
}

type Step = change_smile | change_detail | freeze_or_thaw | reload | reopen

test "a reload brings back the tab's own portrait, and a new visit the one that was changed last" {
  set_time_limit(120s)
  var rng = random.new(each(0..4))
  var tabs = [open_sketch(), open_tab("/")]
  var changed_last = sight_of(tabs[0])
  var steps = Step.all.flat_map(step => [step, step, step])
  rng.shuffle(edit steps)
  for step in steps {
    edit tab = tabs[rng.below(tabs.size)]
    before = sight_of(tab)
    match step {
      :change_smile => tab.click(if before.pressed.has("Glum") { "Wry" } else { "Glum" })
      :change_detail => tab.click(if before.pressed.has("Study") { "Sketch" } else { "Study" })
      :freeze_or_thaw =>
        tab.click(if before.circle_count == 0 { "Freeze the eyes" } else { "Thaw the eyes" })
      :reload => {
        tab.reload()
        expect_to_start_from(tab, before)
        continue
      }
      :reopen => {
        tab.close()
        tab = open_tab("/")
        expect_to_start_from(tab, changed_last)
        continue
      }
    }

    changed_last = sight_of(tab)
  }
}

test "a change that doesn't fit leaves another tab's portrait whole for the next visit" {
  set_time_limit(480s)
  (first, second) = (open_tab("/"), open_tab("/"))
  wait_for_line(first)
  first.click("Freeze the eyes")
  second.click("Sketch")
  second.click(role(:tab, "Pose"))
  second.type("Turn", "30")
  wait_for_line(second)
  second.click("Freeze the eyes")
  leave_room(second, 200)
  first.click("Wry")

  visit = open_tab("/")
  expect sight_of(visit).pressed == ["Warm", "Sketch", "A4"]
  expect note(visit) == "Holding 444 points still."
    and frozen_points(visit) == frozen_points(second)
  visit.click(role(:tab, "Pose"))
  expect visit.value("Turn") == "30"

  expect says_unsaved(first) and not says_unsaved(second)
  wait_for_line(first)
  unsaved = sight_of(first)
  expect unsaved.pressed == ["Wry", "Portrait", "A4"] and note(first) == "Holding 865 points still."
  first.reload()
  expect_to_start_from(first, unsaved)
}

test "however little room there is, a new visit gets the last portrait that was stored whole" {
  set_time_limit(480s)
  var rng = random.new(each(0..3))
  tabs = [open_sketch(), open_tab("/")]
  var stored = sight_of(tabs[0]), refused_count = 0

  // A smile takes a few characters more or less, and frozen eyes take thousands.
  var rooms = [200, 200, 200, 200, 3000, 3000, 12_000, 12_000, 100_000, 100_000]
  rng.shuffle(edit rooms)
  for room in rooms {
    tab = tabs[rng.below(tabs.size)]
    leave_room(tab, room)
    pressed = sight_of(tab).pressed
    match rng.below(4) {
      0 => tab.click(if pressed.has("Glum") { "Beaming" } else { "Glum" })
      1 => tab.click(if pressed.has("Study") { "Sketch" } else { "Study" })
      else =>
        tab.click(if tab.count(css(".frozen")) == 0 { "Freeze the eyes" } else { "Thaw the eyes" })
    }

    // The notice stays until one of that tab's changes is stored.
    if says_unsaved(tab) {
      expect room < 100_000
      refused_count += 1
    } else {
      stored = sight_of(tab)
    }

    visit = open_tab("/")
    expect sight_of(visit) == stored
    visit.close()
  }

  expect refused_count > 0
}

test "what an earlier version stored opens, and lasts until a change is stored whole" {
  set_time_limit(120s)
  tab = open_blank_tab()
  tab.store(:local, "choices", `{"face":{"mouth":{"smile":-75}},"detail":"sketch"}`)
  tab.store(
    :local,
    "frost",
    `{"areas":[{"center":{"x":900,"y":800},"radius":90,"is_eye":false}],"points":[{"x":910,"y":820}]}`,
  )
  earlier = Sight {
    pressed: ["Glum", "Sketch", "A4"],
    circle_count: 1,
    frozen: [Point { x: 910, y: 820 }],
  }

  tab.visit("/")
  expect_to_start_from(tab, earlier)

  tab.set_storage_full(true)
  tab.click("Calm")
  tab.set_storage_full(false)
  expect says_unsaved(tab)
  expect_to_start_from(open_tab("/"), earlier)

  tab.click("Wry")
  expect_to_start_from(open_tab("/"), Sight { ..earlier, pressed: ["Wry", "Sketch", "A4"] })
}
