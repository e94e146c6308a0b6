// What the shelf's tests share: ways to fill it, and to read it back from the screen.
import test_tabs { BrowserTab, becomes_true, css, open_tab, wait }
import ./takes/examples { triangle }
import ./takes/shelving { key_for }
import ./takes/taken { Take }
import ./visits { open_sketch, wait_for_line }

// The shelf waits for the browser's storage, and for a worker.
pub fn wait_for_shelf(tab: BrowserTab) {
  wait(1s)
  expect becomes_true(10s, () => not tab.is_visible("Reading the shelf…"))
}

pub fn click_keep(tab: BrowserTab) {
  tab.click("Keep this take")
  wait_for_shelf(tab)
}

pub fn choose_and_keep(tab: BrowserTab, choice: Str) {
  tab.click(choice)
  wait_for_line(tab)
  click_keep(tab)
}

// Warm, and then Wry and Beaming with the eyes frozen. Warm is saved too.
pub fn open_with_three_takes() -> BrowserTab {
  tab = open_tab("/")
  wait_for_line(tab)
  click_keep(tab)
  tab.click("Save as SVG")
  tab.click("Freeze the eyes")
  choose_and_keep(tab, "Wry")
  choose_and_keep(tab, "Beaming")
  tab
}

// Stores takes as another tab would, and numbers them from 1.
pub fn stock(tab: BrowserTab, takes: [Take]) {
  for i, kept in takes { tab.store_file(key_for(i + 1, "id"), kept.text().bytes) }
  wait_for_shelf(tab)
}

pub fn open_with_triangles(count: Int) -> BrowserTab {
  tab = open_sketch()
  stock(tab, List.filled_by(count, i => triangle(i + 1)))
  tab
}

pub fn titles(tab: BrowserTab) -> List<Text> { tab.texts(css(".take h3")) }

pub fn take_figures(tab: BrowserTab) -> List<Text> { tab.texts(css(".take .take-figures")) }

pub fn picture_of(tab: BrowserTab, number: Int) -> Text {
  tab.attribute(css(".take [aria-label=\"Take {number}'s line\"] path"), "d") else panic("no path")
}

pub fn newest_toast(tab: BrowserTab) -> Text {
  (tab.texts(css(".toast")).first() else "").replace(" ×", "")
}

// The heading of each take that has this mark.
pub fn marked(tab: BrowserTab, mark: Str) -> List<Text> {
  tab.texts(css(".take .title"))
    .filter_map(title => title.strip_suffix(" {mark}").map(it => copy it))
}

pub fn remove(tab: BrowserTab, number: Int) {
  tab.click("Remove Take {number}")
  tab.click(css("dialog button", text: "Remove"))
  wait_for_shelf(tab)
}
