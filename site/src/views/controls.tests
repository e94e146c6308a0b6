import test_tabs { css, open_tab, role }
import ../face/lighting { light }
import ../face/sculpture { sculpt }
import ../face/sitting { Eyes, Face, Lamp, Pose }
import ../line/scatter { scatter }
import ../visits { in_order, path_of, points_in }

with test_tabs

test "a ready-made smile sets the sliders, and stays marked until one is moved" {
  tab = open_tab("/")
  expect tab.texts(css(".smiles [aria-pressed=true]")) == ["Warm"]
  tab.click("Beaming")
  expect tab.texts(css(".smiles [aria-pressed=true]")) == ["Beaming"]
  expect tab.value("Curve") == "100" and tab.value("Parted") == "75"
  tab.type("Smirk", "-40")
  expect tab.count(css(".smiles [aria-pressed=true]")) == 0
}

test "every control changes its own part of the picture" {
  set_time_limit(120s)
  tab = open_tab("/")
  settings = [
    ("Smile", [("Curve", -30), ("Parted", 40), ("Smirk", 50)]),
    ("Eyes", [("Lids", 90), ("Gaze", -60), ("Brows", 80)]),
    ("Pose", [("Turn", 20), ("Nod", -7), ("Tilt", 11)]),
    ("Lamp", [("Across", 55), ("Height", -10), ("Fill light", 85)]),
  ]

  for (topic, sliders) in settings {
    tab.click(role(:tab, topic))
    for (label, amount) in sliders { tab.type(label, "{amount}") }
    expect sliders.all(((label, amount)) => tab.value(label) == "{amount}")
  }

  tab.click(role(:tab, "Hair"))
  tab.click("Waves")
  face = Face {
    hair: :waves,
    mouth: Mouth { smile: -30, open: 40, smirk: 50 },
    eyes: Eyes { open: 90, gaze: -60, brows: 80 },
    pose: Pose { turn: 20, nod: -7, tilt: 11 },
  }

  expected = scatter(light(sculpt(face), Lamp { across: 55, height: -10, fill: 85 }), 14)
  expect Set.of(points_in(path_of(tab, ".points"))) == Set.of(expected)
}
