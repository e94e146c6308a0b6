import random
import test_tabs { BrowserTab, css, open_tab, role }
import ./line/geometry { Point }
import ./visits { in_order, open_sketch, path_of, points_in }

with test_tabs

test "a reload keeps the frozen eyes, though another tab has thawed its own since" {
  set_time_limit(120s)
  tab = open_sketch()
  other = open_tab("/")
  tab.click("Freeze the eyes")
  points = points_in(path_of(tab, ".points"))
  other.click("Freeze the eyes")
  other.click("Thaw the eyes")
  tab.reload()
  expect tab.count(css(".frozen")) == 2
  expect Set.of(points_in(path_of(tab, ".points"))) == Set.of(points)
}

test "a new visit doesn't put one tab's frozen eyes on another tab's head" {
  set_time_limit(120s)
  tab = open_sketch()
  other = open_tab("/")
  tab.click("Freeze the eyes")
  other.click(role(:tab, "Pose"))
  other.type("Turn", "30")
  visit = open_tab("/")
  visit.click(role(:tab, "Pose"))
  expect visit.value("Turn") == "30" and visit.count(css(".frozen")) == 0
}

test "a tab that has changed nothing comes back as it was, whatever another has done" {
  set_time_limit(120s)
  tab = open_sketch()
  tab.click("Freeze the eyes")
  untouched = open_tab("/")
  tab.click("Thaw the eyes")
  tab.click("Glum")
  untouched.reload()
  expect untouched.count(css(".frozen")) == 2 and untouched.value("Curve") == "60"
}

// What a tab shows before its points are spaced. They depend on every choice and frozen point.
data Sight { pressed: List<Text>, circle_count: Int, points: List<Point> }

fn sight_of(tab: BrowserTab) -> Sight {
  Sight {
    pressed: tab.texts(css("[aria-pressed=true]")),
    circle_count: tab.count(css(".frozen")),
    points: in_order(points_in(path_of(tab, ".points"))),
  }
}

type Step = change_smile | change_detail | freeze_or_thaw | reload | reopen

test "a reload brings back the tab's own portrait, and a new visit the one that was changed last" {
  set_time_limit(120s)
  var rng = random.new(each(0..4))
  var tabs = [open_sketch(), open_tab("/")]
  var changed_last = sight_of(tabs[0])
  var steps = Step.all.flat_map(step => [step, step, step])
  rng.shuffle(edit steps)
  for step in steps {
    edit tab = tabs[rng.below(tabs.size)]
    before = sight_of(tab)
    match step {
      :change_smile => tab.click(if before.pressed.has("Glum") { "Wry" } else { "Glum" })
      :change_detail => tab.click(if before.pressed.has("Study") { "Sketch" } else { "Study" })
      :freeze_or_thaw =>
        tab.click(if before.circle_count == 0 { "Freeze the eyes" } else { "Thaw the eyes" })
      :reload => {
        tab.reload()
        expect sight_of(tab) == before
        continue
      }
      :reopen => {
        tab.close()
        tab = open_tab("/")
        expect sight_of(tab) == changed_last
        continue
      }
    }

    changed_last = sight_of(tab)
  }
}
