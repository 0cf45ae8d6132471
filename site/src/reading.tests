// Helpers with which the page tests work the figure and read it back.
import json
import test_tabs { BrowserTab, css, open_blank_tab }
import ./rules/calendar { Calendar }
import ./rules/garden { Garden }

// The sample garden's figure runs from Mar 1 to Nov 30.
const first_day_shown = 59
const days_shown = 275.0

// Opens the page in a browser that has this garden saved.
pub fn open_garden(garden: Garden) -> BrowserTab {
  tab = open_blank_tab()
  tab.store(:local, "garden", json.encode(garden))
  tab.visit("/")
  tab
}

// Measures each match on the screen, and returns the dates that it lies over.
pub fn dates_under(tab: BrowserTab, selector: Str) -> List<Text> {
  lanes = tab.bounding_box(css(".drawing > .underlay"))
  tab.bounding_boxes(css(selector)).map(box => {
    first = day_at((box.x - lanes.x) / lanes.width)
    last = day_at((box.x + box.width - lanes.x) / lanes.width) - 1
    "{Calendar.northern.date(first)} to {Calendar.northern.date(last)}"
  })
}

fn day_at(fraction: F64) -> Int {
  first_day_shown + (fraction * days_shown).round().to_int_clamped(-999, 999)
}

pub const zucchini = "Black Beauty zucchini"
pub const acorn = "Table Queen acorn"
pub const cucumber = "Armenian cucumber"

pub fn bar(name: Str) -> Text { "Sowing date of {name}" }

pub fn sown(tab: BrowserTab, name: Str) -> Text? { tab.attribute(bar(name), "aria-valuetext") }

pub fn select(tab: BrowserTab, name: Str) { tab.click("Select {name}") }

// Selects a variety if it isn't selected, and picks its date in Fig. 2.
pub fn sow(tab: BrowserTab, name: Str, month: Str, day: Int) {
  if tab.attribute("Select {name}", "aria-pressed") != "true" { select(tab, name) }
  pick(tab, month, day)
}

pub fn pick(tab: BrowserTab, month: Str, day: Int, is_month_first: Bool = true) {
  if is_month_first { tab.type("Sow on: month", month) }
  tab.type("Sow on: day", "{day}")
  if not is_month_first { tab.type("Sow on: month", month) }
}

pub const mark_box = ".inspector [type=checkbox]"

pub fn mark(tab: BrowserTab, name: Str) {
  select(tab, name)
  tab.click(css(mark_box))
}

pub fn choose(tab: BrowserTab, item: Str) {
  tab.click("Garden")
  tab.click(item)
}

pub fn open_text(tab: BrowserTab, text: Str) {
  tab.add_file("plan.json", "application/json", text.bytes)
  choose(tab, "Open a file…")
  tab.drop_files(css(".drop-zone"), ["plan.json"])
}

pub fn warnings(tab: BrowserTab) -> List<Text> { tab.texts(css(".findings h3")) }

pub fn tally(tab: BrowserTab) -> Text { tab.texts(css(".tally strong, .stamp")).join(", ") }

// Returns the changes that the proposal lists.
pub fn suggest(tab: BrowserTab) -> List<Text> {
  tab.click("Suggest a plan")
  tab.texts(css(".changes li"))
}

pub fn outcome(tab: BrowserTab) -> Text { tab.texts(css(".outcome b")).join(", ") }

pub fn unsolved(tab: BrowserTab) -> List<Text> { tab.texts(css(".unsolved li")) }

pub fn jobs_for(tab: BrowserTab, variety: Str) -> List<Text> {
  tab.texts(css(".jobs tbody tr", showing: variety)).map(row => row.replace(" {variety}", ":"))
}

// Presses on a bar, and returns where the pointer is in the drawing.
pub fn grab(tab: BrowserTab, name: Str) -> F64 {
  tab.point_at(bar(name), 10.0, 15.0)
  tab.pointer_down()
  tab.bounding_box(bar(name)).x + 10.0 - tab.bounding_box(css(".drawing")).x
}

// Moves the pointer this many days from where `grab` left it.
pub fn pull(tab: BrowserTab, grabbed_at: F64, days: Int) {
  pixels_per_day = tab.bounding_box(css(".drawing > .underlay")).width / days_shown
  tab.point_at(css(".drawing"), grabbed_at + F64(days) * pixels_per_day, 100.0)
}
