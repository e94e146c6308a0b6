import test_tabs { css, open_tab, role }

with test_tabs

test "dragging turns the head as far as it goes, and stops when the button is let go" {
  set_time_limit(120s)
  tab = open_tab("/")
  tab.click(role(:tab, "Pose"))
  tab.point_at(css(".stage"), 150.0, 200.0)
  tab.pointer_down()
  tab.point_at(css(".stage"), 250.0, 180.0)
  expect tab.value("Turn") == "18" and tab.value("Nod") == "6"
  tab.point_at(css(".stage"), 10.0, 100.0)
  expect tab.value("Turn") == "-35" and tab.value("Nod") == "15"
  tab.pointer_up()
  tab.point_at(css(".stage"), 200.0, 200.0)
  expect tab.value("Turn") == "-35"
}

test "dragging the lamp moves the light, and leaves the head alone" {
  set_time_limit(120s)
  tab = open_tab("/")
  tab.click(role(:tab, "Lamp"))
  box = tab.bounding_box(css(".stage"))
  tab.point_at(css(".lamp"), 17.0, 17.0)
  tab.pointer_down()
  tab.point_at(css(".stage"), box.width - 2.0, box.height / 2.0)
  tab.pointer_up()
  expect tab.value("Across") == "80" and tab.value("Height") == "0"
  tab.click(role(:tab, "Pose"))
  expect tab.value("Turn") == "-12"
}

test "a second finger doesn't move the head, and an interrupted touch lets go of it" {
  set_time_limit(120s)
  tab = open_tab("/")
  tab.click(role(:tab, "Pose"))
  tab.finger_down(css(".stage"), 150.0, 200.0)
  tab.finger_down(css(".stage"), 250.0, 200.0, finger: 2)
  tab.finger_move(css(".stage"), 290.0, 200.0, finger: 2)
  expect tab.value("Turn") == "-12" and tab.count(css(".held")) == 1
  tab.cancel_touch()
  expect tab.count(css(".held")) == 0
}
