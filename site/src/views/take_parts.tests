// Opening a take, and the marks that say what that would do.
import random
import test_tabs { BrowserTab, css, open_tab, role, wait }
import ../choices { Choices }
import ../face/sitting { Face, Lamp, Pose }
import ../shelves {
  click_keep, wait_for_shelf, marked, newest_toast, open_with_three_takes, picture_of, stock,
}
import ../takes/examples { triangle }
import ../visits {
  figures, frozen_among, frozen_points, open_sketch, points_in, line_points, note, path_of, status,
  wait_for_line, wait_until,
}

with test_tabs

fn pressed(tab: BrowserTab) -> List<Text> { tab.texts(css("[aria-pressed=true]")) }

fn expect_a_refusal(tab: BrowserTab, number: Int) {
  before = (path_of(tab, ".line"), pressed(tab), note(tab), tab.count(css(".frozen")))
  stored = tab.stored(:local, "frost")
  tab.click("Open Take {number}")
  expect newest_toast(tab)
    == "Take {number} has other points where the sheet is frozen. Thaw first."
  expect (path_of(tab, ".line"), pressed(tab), note(tab), tab.count(css(".frozen"))) == before
  expect tab.stored(:local, "frost") == stored
}

test "a take that's opened during Scatter stays, and saves as the very same file" {
  set_time_limit(480s)
  tab = open_with_three_takes()
  tab.click("Warm")
  wait_for_line(tab)
  expect figures(tab)[1] == "16,037" and marked(tab, "On the sheet").is_empty()
  tab.click("Glum")
  expect status(tab).starts_with("Scattering")
  tab.click("Open Take 1")
  for _ in 0..2 {
    expect status(tab) == "One line with no crossings, 24% shorter than its tangle"
    expect figures(tab)[1] == "16,047" and marked(tab, "On the sheet") == ["Take 1"]
    wait(10s)
  }

  expect pressed(tab) == ["Warm", "Portrait", "A4"] and note(tab) == "Holding 865 points still."
  tab.click("Save as SVG")
  expect tab.downloads().size == 2 and tab.downloads()[1] == tab.downloads()[0]

  // What grows from it is just what grew from it the first time.
  tab.click("Wry")
  wait_for_line(tab)
  expect marked(tab, "On the sheet") == ["Take 2"]
}

test "a circle on the mouth keeps the other smiles from opening, until it's thawed" {
  set_time_limit(480s)
  tab = open_with_three_takes()
  tab.click("Open Take 2")
  eyes = frozen_points(tab)
  tab.click("Freeze a circle")
  for _ in 0..20 { tab.press("down") }
  tab.press("enter")
  expect tab.count(css(".frozen")) == 3 and note(tab) == "Holding 1,132 points still."
  expect marked(tab, "Needs a thaw") == ["Take 1", "Take 3"]
  expect_a_refusal(tab, 1)

  tab.click("Thaw the last circle")
  expect marked(tab, "Needs a thaw").is_empty()
  tab.click("Open Take 1")
  expect figures(tab)[1] == "16,047" and note(tab) == "Holding 865 points still."
  expect frozen_points(tab) == eyes
}

test "other eyes keep every take from opening, and a reload grows an opened take again" {
  set_time_limit(480s)
  tab = open_with_three_takes()
  tab.click("Thaw the eyes")
  wait_for_line(tab)
  tab.click("Freeze the eyes")
  expect note(tab) == "Holding 864 points still."
  expect marked(tab, "Needs a thaw") == ["Take 1", "Take 2", "Take 3"]
  for number in 1..=3 { expect_a_refusal(tab, number) }

  tab.click("Thaw the eyes")
  tab.click("Open Take 1")
  expect tab.count(css(".frozen")) == 0
  tab.click("Freeze the eyes")
  expect note(tab) == "Holding 865 points still." and marked(tab, "On the sheet") == ["Take 1"]

  tab.reload()
  wait_for_line(tab)
  expect pressed(tab) == ["Warm", "Portrait", "A4"] and note(tab) == "Holding 865 points still."
  expect figures(tab)[1] == "16,037" and marked(tab, "On the sheet").is_empty()
  tab.click("Open Take 1")
  expect figures(tab)[1] == "16,047" and path_of(tab, ".line") == picture_of(tab, 1)
}

test "opening ends the growing at any stage, and the playback" {
  set_time_limit(240s)
  tab = open_tab("/")
  stock(tab, [triangle(1)])
  for stage in ["Spacing", "Joining", "Untangling", "One line"] {
    tab.click("Sketch")
    wait_until(tab, stage)
    if stage == "One line" {
      tab.click("Watch the pen")
      expect tab.count(css(".drawn")) == 1
    }

    tab.click("Open Take 1")
    wait(1s)
    expect line_points(tab) == triangle(1).plot.tour.stops() and tab.count(css(".drawn")) == 0
  }

  tab.click("Watch the pen")
  wait(1s)
  expect tab.count(css(".drawn")) == 1
}

test "opening sets the controls and the clay head, for this tab's reload and for a new visit" {
  set_time_limit(240s)
  choices = Choices {
    face: Face { pose: Pose { turn: 30 } },
    lamp: Lamp { fill: 90 },
    detail: :sketch,
  }

  tab = open_tab("/")
  stock(tab, [triangle(1), triangle(1, choices: choices)])
  first_clay = path_of(tab, ".clay path:nth-of-type(9)")
  tab.click("Open Take 2")
  clay = path_of(tab, ".clay path:nth-of-type(9)")
  expect clay != first_clay and marked(tab, "On the sheet") == ["Take 2"]
  tab.reload()
  for it in [tab, open_tab("/")] {
    it.click(role(:tab, "Pose"))
    expect it.value("Turn") == "30" and pressed(it) == ["Sketch", "A4"]
    expect path_of(it, ".clay path:nth-of-type(9)") == clay
  }
}

test "a take that has the frozen points and one more, or one fewer, needs a thaw" {
  set_time_limit(240s)
  tab = open_tab("/")

  // The keys' first circle holds the triangles' tips from the tenth to the fortieth.
  stock(tab, [triangle(9), triangle(25), triangle(26), triangle(60)])
  for (opened, refused) in [(1, "Take 2, Take 3"), (2, "Take 1, Take 3, Take 4")] {
    tab.click("Open Take {opened}")
    tab.click("Freeze a circle")
    for key in ["down", "up", "enter"] { tab.press(key) }
    expect marked(tab, "Needs a thaw").join(", ") == refused
    expect_a_refusal(tab, 3 - opened)
    tab.click("Thaw everything")
  }
}

type Step = smile | eyes | circle | thaw | paper | reload

test "whatever was done since, a take opens as it was kept, or else it would move a frozen point" {
  set_time_limit(480s)
  var rng = random.new(each(0..2)), lines = List<Text>(), refused_count = 0
  tab = open_sketch()
  for button in ["Warm", "Beaming", "Freeze the eyes", "Wry"] {
    tab.click(button)
    if button == "Freeze the eyes" { continue }
    wait_for_line(tab)
    click_keep(tab)
    lines.push(path_of(tab, ".line"))
  }

  var steps = Step.all[..] + [Step.eyes, :circle, :thaw]
  rng.shuffle(edit steps)
  for step in steps {
    match step {
      :smile => tab.click("Glum")
      :eyes =>
        tab.click(if tab.is_visible("Thaw the eyes") { "Thaw the eyes" } else { "Freeze the eyes" })
      :circle => {
        tab.click("Freeze a circle")
        for _ in 0..=rng.below(20) { tab.press("down") }
        tab.press("enter")
      }
      :thaw => if tab.is_visible("Thaw everything") { tab.click("Thaw everything") }
      :paper => tab.click("A5")
      :reload => {
        tab.reload()
        wait_for_shelf(tab)
      }
    }

    (held, circle_count) = (frozen_points(tab), tab.count(css(".frozen")))
    for _ in 0..2 {
      number = 1 + rng.below(lines.size)
      line = lines[number - 1]
      can_open = frozen_among(tab, points_in(line)) == held
      expect marked(tab, "Needs a thaw").has("Take {number}") == not can_open
      tab.click("Open Take {number}")
      expect (path_of(tab, ".line") == line) == can_open
      expect frozen_points(tab) == held and tab.count(css(".frozen")) == circle_count
      if not can_open { refused_count += 1 }
    }
  }

  expect 0 < refused_count < 2 * steps.size
}
