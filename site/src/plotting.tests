// Saving the line as G-code, from the page.
import test_tabs { BrowserTab, css, open_blank_tab, open_tab, role }
import ./line/samples { points_at }
import ./shelves { click_keep, marked, newest_toast, titles }
import ./visits { figures, note, open_with_only, path_of, wait_for_line }

with test_tabs

// Returns the file's name and its rows.
fn save_gcode(tab: BrowserTab) -> (Text, List<Text>) {
  count = tab.downloads().size
  tab.click("Save as G-code")
  file = tab.downloads()[count]
  expect tab.is_visible("Saved {file.name}") and file.text().ends_with("M2\n")
  (file.name, file.text().lines().map(row => copy row))
}

// The least and the greatest of the numbers after a letter.
fn span(rows: [Text], letter: Str) -> (F64, F64) {
  var least = 1000.0, greatest = 0.0
  for row in rows[1..] {
    for word in row.split(' ') {
      digits = word.strip_prefix(letter) else continue
      number = digits.to_float() else panic("that isn't a number")
      (least, greatest) = (min(least, number), max(greatest, number))
    }
  }

  (least, greatest)
}

test "the first portrait is saved once it's finished, whatever the pen's width" {
  set_time_limit(240s)
  tab = open_tab("/")
  expect tab.is_disabled("Save as G-code")
  wait_for_line(tab)
  (name, rows) = save_gcode(tab)
  expect name == "smile-a4-12min54s.gcode" and rows.size == 16_055
  expect rows[0] == "; A Smile in One Line, A4, {figures(tab)[0]}"
  expect rows[4..7] == ["G0 X105.4 Y121.8", "G1 Z0 F2400", "G1 X104.6 Y121.8"]
  expect rows[rows.size - 4..] == ["G1 X106.1 Y121.6", "G1 X105.4 Y121.8", "G0 Z5", "M2"]
  expect span(rows, "X") == (15.5, 194.5) and span(rows, "Y") == (36.9, 253.9)
  expect rows.filter(row => row.has('Z')) == ["G0 Z5", "G1 Z0 F2400", "G0 Z5"]

  tab.type("Pen", "8")
  expect save_gcode(tab) == (name, rows)
}

test "three points are drawn in the SVG's order, on each paper" {
  set_time_limit(120s)
  tab = open_with_only(points_at([(1010, 990), (3030, 1000), (2000, 4010)]))
  wait_for_line(tab)
  tab.click("Save as SVG")
  expect tab.downloads()[0].text().contains(` d="M2000 4010L1010 990L3030 1000Z"`)
  for (paper, name, time, first, second, third) in [
    ("A4", "smile-a4-10s.gcode", "10 s", "X105.0 Y80.6", "X60.5 Y216.5", "X151.4 Y216.0"),
    ("Letter", "smile-letter-10s.gcode", "10 s", "X108.0 Y71.8", "X63.4 Y207.7", "X154.3 Y207.2"),
    ("A5", "smile-a5-7s.gcode", "7 s", "X74.0 Y56.7", "X42.3 Y153.3", "X107.0 Y153.0"),
  ] {
    tab.click(paper)
    (saved_name, rows) = save_gcode(tab)
    expect saved_name == name and newest_toast(tab) == "Saved {name}"
    expect rows[..4] == ["; A Smile in One Line, {paper}, {time}", "G21", "G90", "G0 Z5"]
    expect rows[4..]
      == ["G0 {first}", "G1 Z0 F2400", "G1 {second}", "G1 {third}", "G1 {first}", "G0 Z5", "M2"]
  }
}

test "a line that rounding would flatten is saved exactly, and the page says so" {
  set_time_limit(120s)
  tab = open_with_only(points_at([(1000, 2500), (3000, 2500), (2000, 2501)]))
  wait_for_line(tab)
  (_, rows) = save_gcode(tab)
  expect rows[6..9].sorted() == ["G1 X105.0 Y148.455", "G1 X150.0 Y148.5", "G1 X60.0 Y148.5"]
  expect newest_toast(tab).starts_with("Its places aren't rounded")
}

test "a new smile and an opened take are each saved, and the sheet and the shelf stay as they are" {
  set_time_limit(480s)
  tab = open_tab("/")
  wait_for_line(tab)
  click_keep(tab)
  tab.click("Freeze the eyes")
  tab.click("Wry")
  expect tab.is_disabled("Save as G-code")
  wait_for_line(tab)
  (wry_name, wry) = save_gcode(tab)
  expect wry_name == "smile-a4-12min58s.gcode" and wry.size == 15_996
  expect wry[4] == "G0 X103.6 Y122.0"

  tab.click("Open Take 1")
  tab.click("A3")
  tab.type("Speed", "80")
  tab.click("Save as SVG")
  before = (path_of(tab, ".line"), tab.stored(:local, "frost"))
  (name, rows) = save_gcode(tab)
  expect name == "smile-a3-14min7s.gcode"
  expect rows[4..7] == ["G0 X149.0 Y171.4", "G1 Z0 F4800", "G1 X147.9 Y171.5"]
  expect titles(tab) == ["Take 1"] and marked(tab, "On the sheet") == ["Take 1"]
  expect note(tab) == "Holding 865 points still."
  expect (path_of(tab, ".line"), tab.stored(:local, "frost")) == before
  tab.click("Save as SVG")
  expect tab.downloads()[3] == tab.downloads()[1]
}

test "the darkest engraving is saved" {
  set_time_limit(900s)
  tab = open_tab("/")
  tab.click(role(:tab, "Hair"))
  tab.click("Waves")
  tab.click(role(:tab, "Lamp"))
  for (slider, amount) in [("Across", "80"), ("Height", "-60"), ("Fill light", "0")] {
    tab.type(slider, amount)
  }

  tab.click("Engraving")
  wait_for_line(tab)
  (name, rows) = save_gcode(tab)
  expect name == "smile-a4-35min12s.gcode" and rows.size == 58_954 and rows[4] == "G0 X104.9 Y121.7"
}

test "it's saved by the keys, and by a tap on a phone" {
  set_time_limit(120s)
  tab = open_with_only(points_at([(1010, 990), (3030, 1000), (2000, 4010)]))
  wait_for_line(tab)
  tab.focus("Save as SVG")
  tab.press("tab")
  tab.press("enter")
  tab.resize(360, 740)
  tab.tap("Save as G-code")
  expect tab.downloads().map(file => file.name) == ["smile-a4-10s.gcode", "smile-a4-10s.gcode"]
  expect not tab.overflows_horizontally(css("html"))
  expect not tab.overflows_horizontally("Save as G-code")
}

test "the plotter's settings from before there was G-code still open" {
  set_time_limit(120s)
  tab = open_blank_tab()
  tab.store(:local, "plotter", `{"paper":"letter","pen":7,"speed":25,"acceleration":800}`)
  tab.visit("/")
  expect tab.texts(css(".segmented [aria-pressed=true]")) == ["Portrait", "Letter"]
  expect tab.texts(css(".panel .reading")) == ["0.7 mm", "25 mm/s", "800 mm/s²"]
}
