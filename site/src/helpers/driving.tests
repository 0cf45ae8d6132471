// Helpers with which the page tests open the page and work its controls.
import json
import test_tabs { BrowserTab, css, open_blank_tab }
import ../rules/garden { Garden }
import ./landmarks { bar, mark_box }
import ./reading { pixels_per_day }

// Opens the page in a browser that has this garden saved.
pub fn open_garden(garden: Garden) -> BrowserTab {
  tab = open_blank_tab()
  tab.store(:local, "garden", json.encode(garden))
  tab.visit("/")
  tab
}

pub fn select(tab: BrowserTab, name: Str) { tab.click("Select {name}") }

// Selects a variety if it isn't selected, and picks its date in Fig. 2.
pub fn sow(tab: BrowserTab, name: Str, month: Str, day: Int) {
  if tab.attribute("Select {name}", "aria-pressed") != "true" { select(tab, name) }
  pick(tab, month, day)
}

pub fn pick(tab: BrowserTab, month: Str, day: Int, is_month_first: Bool = true) {
  if is_month_first { tab.type("Sow on: month", month) }
  tab.type("Sow on: day", "{day}")
  if not is_month_first { tab.type("Sow on: month", month) }
}

pub fn mark(tab: BrowserTab, name: Str) {
  select(tab, name)
  tab.click(css(mark_box))
}

pub fn choose(tab: BrowserTab, item: Str) {
  tab.click("Garden")
  tab.click(item)
}

pub fn open_text(tab: BrowserTab, text: Str) {
  tab.add_file("plan.json", "application/json", text.bytes)
  choose(tab, "Open a file…")
  tab.drop_files(css(".drop-zone"), ["plan.json"])
}

// Returns the changes that the proposal lists.
pub fn suggest(tab: BrowserTab) -> List<Text> {
  tab.click("Suggest a plan")
  tab.texts(css(".changes li"))
}

// Presses on a bar, and returns where the pointer is in the drawing.
pub fn grab(tab: BrowserTab, name: Str) -> F64 {
  tab.point_at(bar(name), 10.0, 15.0)
  tab.pointer_down()
  tab.bounding_box(bar(name)).x + 10.0 - tab.bounding_box(css(".drawing")).x
}

// Moves the pointer this many days from where `grab` left it.
pub fn pull(tab: BrowserTab, grabbed_at: F64, days: Int) {
  tab.point_at(css(".drawing"), grabbed_at + F64(days) * pixels_per_day(tab), 100.0)
}
