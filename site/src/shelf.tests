import json { Json }
import test_tabs { BrowserTab, css, open_tab, wait }
import ./choices { Choices }
import ./line/geometry { Point }
import ./shelves {
  remove, marked, choose_and_keep, click_keep, newest_toast, open_with_three_takes, picture_of,
  stock, take_figures, titles, wait_for_shelf,
}
import ./takes/examples { triangle }
import ./visits { figures, open_sketch, open_with_only, path_of, wait_for_line }

with test_tabs

const three_takes: List<Text> = [
  "Warm, Portrait 16,047 points, 12 min 54 s",
  "Wry, Portrait 15,988 points, 12 min 58 s",
  "Beaming, Portrait 16,191 points, 13 min 2 s",
]

const not_kept = "This take couldn't be kept, since the browser wouldn't store it."

test "the shelf starts empty, and a take can be kept just when the line can be saved" {
  set_time_limit(120s)
  tab = open_sketch()
  expect tab.is_disabled("Keep this take")
  always(
    () => tab.is_disabled("Keep this take") == tab.is_disabled("Save as SVG"),
    () => {
      wait_for_line(tab)
      tab.type("Curve", "59")
      wait_for_line(tab)
    },
  )

  expect titles(tab).is_empty() and tab.has_text(css(".shelf-note"), "There are no takes yet.")
  click_keep(tab)
  expect newest_toast(tab) == "Kept as Take 1."
    and take_figures(tab)[0].starts_with("Custom, Sketch")
  expect picture_of(tab, 1) == path_of(tab, ".line")
}

test "three smiles are kept in order, and keeping the last again adds nothing" {
  set_time_limit(240s)
  tab = open_with_three_takes()
  click_keep(tab)
  expect newest_toast(tab) == "This line is on the shelf already, as Take 3."
  expect titles(tab) == ["Take 1", "Take 2", "Take 3"] and take_figures(tab) == three_takes
  expect marked(tab, "On the sheet") == ["Take 3"] and marked(tab, "Needs a thaw").is_empty()
}

test "a take that can't be stored isn't left on the shelf, and the page says so each time" {
  set_time_limit(240s)
  tab = open_with_three_takes()
  tab.set_storage_full(true)
  choose_and_keep(tab, "Calm")
  expect newest_toast(tab) == not_kept and take_figures(tab) == three_takes
  wait(10s)
  expect newest_toast(tab) == ""
  click_keep(tab)
  expect newest_toast(tab) == not_kept
  tab.set_storage_full(false)
  tab.reload()
  wait_for_shelf(tab)
  expect take_figures(tab) == three_takes
}

test "a thirteenth take is refused each time, and the twelve are as they were" {
  set_time_limit(120s)
  tab = open_sketch()
  stock(tab, List.filled_by(11, i => triangle(i)))
  choose_and_keep(tab, "Calm")
  expect titles(tab) == List.filled_by(12, i => "Take {i + 1}")
  before = List.filled_by(12, i => picture_of(tab, i + 1))
  tab.click("Glum")
  wait_for_line(tab)
  for _ in 0..2 {
    wait(10s)
    click_keep(tab)
    expect newest_toast(tab) == "The shelf is full, with 12 takes. Remove one first."
  }

  tab.reload()
  wait_for_shelf(tab)
  expect titles(tab).size == 12 and List.filled_by(12, i => picture_of(tab, i + 1)) == before
}

test "a take is the line that was there at the click, whatever comes straight after it" {
  set_time_limit(120s)
  tab = open_sketch()
  wait_for_line(tab)
  line = path_of(tab, ".line")
  tab.double_click("Keep this take")
  tab.click("Glum")
  wait_for_shelf(tab)
  expect take_figures(tab) == ["Warm, Sketch 5,947 points, 6 min 32 s"]
    and picture_of(tab, 1) == line
}

// Opens a tab for each smile, with this many takes on the shelf, and has them all keep their lines.
fn keep_together(smiles: [Str], on_shelf: Int) -> List<BrowserTab> {
  first = open_with_only(triangle(0).plot.tour.points)
  stock(first, List.filled_by(on_shelf - 1, i => triangle(i + 1)))

  // A damaged take is read again before each keep, which holds up every tab in the middle of one.
  first.store_file(key_for(on_shelf, "id"), "spoiled".bytes)
  first.close()
  tabs = smiles.map(_ => open_tab("/"))
  for i, tab in tabs { tab.click(smiles[i]) }
  for tab in tabs { wait_for_line(tab) }
  for tab in tabs { tab.click("Keep this take") }
  wait_for_shelf(tabs[0])
  tabs
}

test "tabs that keep at the same moment lose no take, and share no number" {
  set_time_limit(240s)
  for tab in keep_together(["Calm", "Wry", "Glum"], 1) {
    expect titles(tab) == ["Take 1", "Take 2", "Take 3", "Take 4"]
    expect take_figures(tab).map(it => it.first_bytes(3)) == ["Cal", "Wry", "Glu"]
  }
}

test "only one of two tabs gets the last place" {
  set_time_limit(240s)
  tabs = keep_together(["Calm", "Wry"], 11)
  expect tabs.all(tab => titles(tab).size == 12)
  expect tabs.map(newest_toast)
    == ["Kept as Take 12.", "The shelf is full, with 12 takes. Remove one first."]
}

test "a line that two tabs keep at the same moment is kept once" {
  set_time_limit(240s)
  tabs = keep_together(["Calm", "Calm"], 1)
  expect tabs.map(newest_toast)
    == ["Kept as Take 2.", "This line is on the shelf already, as Take 2."]
}

test "two tabs share the shelf, and a take that one removes stays on the other's sheet" {
  set_time_limit(480s)
  tab = open_with_three_takes()
  line = path_of(tab, ".line")
  other = open_tab("/")
  wait_for_shelf(other)
  expect take_figures(other) == three_takes
  other.click("Thaw the eyes")
  other.click("Warm")
  choose_and_keep(other, "Sketch")
  for it in [tab, other] {
    expect titles(it)[3] == "Take 4"
    expect take_figures(it) == three_takes + ["Warm, Sketch 5,947 points, 6 min 32 s"]
  }

  remove(other, 3)
  expect titles(tab) == ["Take 1", "Take 2", "Take 4"] and path_of(tab, ".line") == line
  click_keep(tab)
  expect titles(other) == ["Take 1", "Take 2", "Take 4", "Take 5"] and picture_of(other, 5) == line

  for curve in 1..=8 {
    other.type("Curve", "{curve}")
    wait_for_line(other)
    click_keep(other)
  }

  twelve = (titles(tab), take_figures(tab))
  expect twelve.0.size == 12 and twelve.0.last() == "Take 13"
  choose_and_keep(other, "Glum")
  expect newest_toast(other).starts_with("The shelf is full")
  for it in [tab, other] { expect (titles(it), take_figures(it)) == twelve }
}

test "Remove asks first, and leaves the sheet alone" {
  set_time_limit(120s)
  tab = open_tab("/")
  stock(tab, [triangle(1), triangle(2)])
  tab.click("Open Take 2")
  before = (path_of(tab, ".line"), figures(tab))
  tab.click("Remove Take 2")
  expect tab.is_visible("Remove Take 2?")
  tab.click("Cancel")
  wait_for_shelf(tab)
  expect titles(tab) == ["Take 1", "Take 2"]
  remove(tab, 2)
  expect titles(tab) == ["Take 1"] and (path_of(tab, ".line"), figures(tab)) == before
  tab.reload()
  wait_for_shelf(tab)
  expect titles(tab) == ["Take 1"]
}

test "a late answer doesn't remove a newer take that has the same number" {
  set_time_limit(120s)
  (tab, other) = (open_with_only(triangle(0).plot.tour.points), open_tab("/"))
  wait_for_line(other)
  click_keep(other)
  tab.click("Remove Take 1")
  remove(other, 1)
  choose_and_keep(other, "Glum")
  tab.click(css("dialog button", text: "Remove"))
  wait_for_shelf(tab)
  for it in [tab, other] {
    expect titles(it) == ["Take 1"] and take_figures(it)[0].starts_with("Glum")
  }
}

test "a take whose line crosses itself is shown as damaged, and the others open as before" {
  set_time_limit(480s)
  tab = open_with_three_takes()
  lines = [1, 3].map(number => picture_of(tab, number))
  spoil(tab, 2)
  tab.reload()
  wait_for_shelf(tab)
  expect titles(tab) == ["Take 1", "Take 2", "Take 3"]
  expect tab.texts(css(".take:has(.damaged) :is(h3, button)")) == ["Take 2", "Remove"]
  for i, number in [1, 3] {
    tab.click("Open Take {number}")
    expect path_of(tab, ".line") == lines[i]
  }

  remove(tab, 2)
  expect titles(tab) == ["Take 1", "Take 3"]
}

data Spoiled is Json { choices: Choices, points: List<Point>, order: List<Int>, first_length: Int }

// Swaps two of a stored line's stops, which leaves nothing wrong with it but its crossings.
fn spoil(tab: BrowserTab, number: Int) {
  key = tab.attribute(css(".take:nth-of-type({number})"), "data-key") else panic("there's no key")
  file = tab.stored_file(key) else panic("that take isn't stored")
  var stored = json.decode<Spoiled>(file.body)
  stored.order.swap(100, 8000)
  stored.first_length *= 2
  tab.store_file(key, json.encode(stored).bytes)
}

test "a take that isn't even text is damaged too" {
  set_time_limit(120s)
  tab = open_tab("/")
  tab.store_file(key_for(7, "id"), [0xff, 0xfe])
  wait_for_shelf(tab)
  expect titles(tab) == ["Take 7"] and tab.is_visible("Damaged")
}

test "with no number left above the highest, nothing is kept until that take is removed" {
  set_time_limit(120s)
  tab = open_sketch()
  tab.store_file("take/9223372036854775807/x", "x".bytes)
  tab.reload()
  wait_for_line(tab)
  click_keep(tab)
  expect newest_toast(tab)
    == "There's no number left for a new take. Remove Take 9223372036854775807 first."
  expect titles(tab) == ["Take 9223372036854775807"] and tab.is_visible("Damaged")
  tab.click("Save as SVG")
  expect tab.downloads().size == 1

  remove(tab, Int.max_value())
  click_keep(tab)
  expect newest_toast(tab) == "Kept as Take 1." and picture_of(tab, 1) == path_of(tab, ".line")
}
