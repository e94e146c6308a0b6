import test_tabs { css, open_tab, role }
import ./visits { open_sketch, path_of, points_in }

with test_tabs

test "a reload keeps the frozen eyes, though another tab has thawed its own since" {
  set_time_limit(120s)
  tab = open_sketch()
  other = open_tab("/")
  tab.click("Freeze the eyes")
  points = points_in(path_of(tab, ".points"))
  other.click("Freeze the eyes")
  other.click("Thaw the eyes")
  tab.reload()
  expect tab.count(css(".frozen")) == 2
  expect Set.of(points_in(path_of(tab, ".points"))) == Set.of(points)
}

test "a new visit doesn't put one tab's frozen eyes on another tab's head" {
  set_time_limit(120s)
  tab = open_sketch()
  other = open_tab("/")
  tab.click("Freeze the eyes")
  other.click(role(:tab, "Pose"))
  other.type("Turn", "30")
  visit = open_tab("/")
  visit.click(role(:tab, "Pose"))
  expect visit.value("Turn") == "30" and visit.count(css(".frozen")) == 0
}
