// Helpers with which the page tests read the page back. None of them changes anything.
import json
import test_tabs { BrowserTab, css }
import ../rules/calendar { Calendar }
import ../rules/garden { Garden }
import ./landmarks { bar, days_shown, first_day_shown }

// Measures each match on the screen, and returns the dates that it lies over.
pub fn dates_under(tab: BrowserTab, selector: Str) -> List<Text> {
  lanes = tab.bounding_box(css(".drawing > .underlay"))
  tab.bounding_boxes(css(selector)).map(box => {
    first = day_at((box.x - lanes.x) / lanes.width)
    last = day_at((box.x + box.width - lanes.x) / lanes.width) - 1
    "{Calendar.northern.date(first)} to {Calendar.northern.date(last)}"
  })
}

fn day_at(fraction: F64) -> Int {
  first_day_shown + (fraction * days_shown).round().to_int_clamped(-999, 999)
}

pub fn pixels_per_day(tab: BrowserTab) -> F64 {
  tab.bounding_box(css(".drawing > .underlay")).width / days_shown
}

pub fn sown(tab: BrowserTab, name: Str) -> Text? { tab.attribute(bar(name), "aria-valuetext") }

// Returns the runs of safe dates that Fig. 2 lists.
pub fn safe_dates(tab: BrowserTab) -> List<Text> { tab.texts(css(".safe-dates b")) }

pub fn warnings(tab: BrowserTab) -> List<Text> { tab.texts(css(".findings h3")) }

pub fn tally(tab: BrowserTab) -> Text { tab.texts(css(".tally strong, .stamp")).join(", ") }

// The newest comes first.
pub fn notices(tab: BrowserTab) -> List<Text> {
  tab.texts(css(".toast")).map(it => it.replace(" ×", ""))
}

pub fn outcome(tab: BrowserTab) -> Text { tab.texts(css(".outcome b")).join(", ") }

pub fn unsolved(tab: BrowserTab) -> List<Text> { tab.texts(css(".unsolved li")) }

pub fn jobs_for(tab: BrowserTab, variety: Str) -> List<Text> {
  tab.texts(css(".jobs tbody tr", showing: variety)).map(row => row.replace(" {variety}", ":"))
}

pub fn has_saved(tab: BrowserTab, garden: Garden) -> Bool {
  tab.stored(:local, "garden") == json.encode(garden)
}
