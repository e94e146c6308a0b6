import test_tabs { BrowserTab, open_tab, wait }
import ./shelves { open_with_three_takes, stock, take_figures, wait_for_shelf }
import ./takes/examples { triangle }
import ./visits { figures }

with test_tabs

fn shown_times(tab: BrowserTab) -> List<Text> {
  take_figures(tab).map(text => copy text.cut_text("points, ").1 else panic("there's no time"))
}

fn saved_path(tab: BrowserTab) -> Text {
  file = tab.downloads().last() else panic("nothing was saved")
  text = file.text()
  copy text.cut_text(" d=").1 else panic("there's no path")
}

test "the times follow the plotter, and a later visit can put a take on larger paper" {
  set_time_limit(480s)
  tab = open_with_three_takes()
  first_path = saved_path(tab)
  tab.click("A3")
  tab.type("Speed", "80")
  wait(1s)
  expect shown_times(tab) == ["14 min 7 s", "14 min 13 s", "14 min 18 s"]
  tab.close()

  visit = open_tab("/")
  wait_for_shelf(visit)
  visit.click("Open Take 1")
  expect figures(visit) == ["14 min 7 s", "16,047", "25.0 m"]
  visit.click("Save as SVG")
  file = visit.downloads().last() else panic("nothing was saved")
  expect file.name == "smile-a3-14min7s.svg" and file.text().contains("width=\"297mm\"")
  expect saved_path(visit) == first_path
}

test "a take never shows a time for earlier settings, and the pen's width leaves it alone" {
  set_time_limit(120s)
  tab = open_tab("/")
  stock(tab, [triangle(1)])
  tab.click("Open Take 1")
  for (slider, amount) in [("Speed", "20"), ("Acceleration", "100")] {
    before = shown_times(tab)
    tab.type(slider, amount)
    expect shown_times(tab) == ["…"]
    wait(1s)
    expect shown_times(tab) == [figures(tab)[0]] and shown_times(tab) != before
  }

  tab.type("Pen", "9")
  expect shown_times(tab) == [figures(tab)[0]]
}
