// Helpers with which the page tests read the figure back.
import test_tabs { BrowserTab, css }
import ./rules/calendar { Calendar }

// The sample garden's figure runs from Mar 1 to Nov 30.
const first_day_shown = 59
const days_shown = 275.0

// Measures each match on the screen, and returns the dates that it lies over.
pub fn dates_under(tab: BrowserTab, selector: Str) -> List<Text> {
  lanes = tab.bounding_box(css(".drawing > .underlay"))
  tab.bounding_boxes(css(selector)).map(box => {
    first = day_at((box.x - lanes.x) / lanes.width)
    last = day_at((box.x + box.width - lanes.x) / lanes.width) - 1
    "{Calendar.northern.date(first)} to {Calendar.northern.date(last)}"
  })
}

fn day_at(fraction: F64) -> Int {
  first_day_shown + (fraction * days_shown).round().to_int_clamped(-999, 999)
}
