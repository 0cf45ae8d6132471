// Helpers with which the page tests open the page and work its controls.
import json
import test_tabs { BrowserTab, css, open_blank_tab }
import ../rules/garden { Garden }
import ./landmarks { bar, mark_box }
import ./reading { pixels_per_day }

// Opens the page in a browser that has this garden saved.
pub fn open_garden(garden: Garden) -> BrowserTab {
  tab = open_blank_tab()
  tab.store(:local, "garden", json.encode(garden))
  tab.visit("/")
  tab
}

// Saves a garden as another tab would while this one is asleep, so that it doesn't hear of it.
pub fn save_while_asleep(tab: BrowserTab, garden: Garden, slot: Str = "garden") {
  tab.store(:local, slot, json.encode(garden), is_heard: false)
}

pub fn select(tab: BrowserTab, name: Str) { tab.click("Select {name}") }

pub fn choose_date(tab: BrowserTab, field: Str, month: Str, day: Int, is_month_first: Bool = true) {
  if is_month_first { tab.type("{field}: month", month) }
  tab.type("{field}: day", "{day}")
  if not is_month_first { tab.type("{field}: month", month) }
}

// Selects a variety if it isn't selected, and chooses its date in Fig. 2.
pub fn sow(tab: BrowserTab, name: Str, month: Str, day: Int) {
  if tab.attribute("Select {name}", "aria-pressed") != "true" { select(tab, name) }
  choose_date(tab, "Sow on", month, day)
}

pub fn mark(tab: BrowserTab, name: Str) {
  select(tab, name)
  tab.click(css(mark_box))
}

// Fills in the variety form, which has to be open, and saves it.
pub fn save_as(tab: BrowserTab, name: Str, species: Str, stages: [Str; 3]) {
  tab.type("Variety", name)
  tab.type("Species", species)
  for stage, field in ["Days to first flower", "Days in flower", "Days more to ripen"] {
    tab.type(field, stages[stage])
  }

  tab.click("Save")
}

pub fn add_corn(tab: BrowserTab, name: Str, day_in_may: Int, stages: [Str; 3]) {
  tab.click("Add variety")
  choose_date(tab, "Sowing date", "May", day_in_may)
  save_as(tab, name, "Zea mays", stages)
}

pub fn choose(tab: BrowserTab, item: Str) {
  tab.click("Garden")
  tab.click(item)
}

pub fn open_text(tab: BrowserTab, text: Str) {
  tab.add_file("plan.json", "application/json", text.bytes)
  choose(tab, "Open a file…")
  tab.drop_files(css(".drop-zone"), ["plan.json"])
}

// Opens the form for putting off, and fills it in without confirming.
pub fn ask_to_put_off(tab: BrowserTab, month: Str, day: Int, days: Str) {
  choose(tab, "Put off sowings…")
  choose_date(tab, "From", month, day)
  tab.type("By", days)
}

// Returns the changes that the proposal lists.
pub fn propose(tab: BrowserTab) -> List<Text> {
  tab.click("Suggest a plan")
  tab.texts(css(".changes li"))
}

// Presses on a bar, and returns where the pointer is in the drawing.
pub fn grab(tab: BrowserTab, name: Str) -> F64 {
  tab.point_at(bar(name), 10.0, 15.0)
  tab.pointer_down()
  tab.bounding_box(bar(name)).x + 10.0 - tab.bounding_box(css(".drawing")).x
}

// Moves the pointer this many days from where `grab` left it.
pub fn pull(tab: BrowserTab, grabbed_at: F64, days: Int) {
  tab.point_at(css(".drawing"), grabbed_at + F64(days) * pixels_per_day(tab), 100.0)
}
