import test_tabs { BrowserTab, becomes_true, css, open_tab }
import ./helpers/driving { choose_date, open_garden, select }
import ./helpers/landmarks { acorn, cucumber, zucchini }
import ./helpers/reading { dates_under, safe_dates, sown, tally, warnings }
import ./rules/catalog { Packet }
import ./rules/garden { Garden, Season }

with test_tabs

test "selecting a variety shades its safe dates, and names them" {
  tab = open_tab("/")
  expect tab.count(css(".lane .shaded")) == 0
  select(tab, acorn)
  expect dates_under(tab, "[data-id='2'] .shaded") == ["Mar 2 to Mar 30", "Jun 3 to Jun 18"]
  expect tab.count(css(".lane .shaded")) == 2
  expect tab.texts(css(".safe-dates"))
    == ["Safe to sow Mar 2 to Mar 30 or Jun 3 to Jun 18. Before Apr 26, start it under cover."]

  tab.press("escape")
  expect tab.count(css(".lane .shaded")) == 0 and tab.count(css(".inspector")) == 0
}

test "a pepper in a short season has its safe dates shaded, though they're all before May" {
  var garden = Garden(Season { last_frost: 144, first_frost: 257 }, 3, 2)
  _ = garden.add(Packet.bell.sown_on(158))
  tab = open_garden(garden)
  select(tab, "California Wonder pepper")
  expect safe_dates(tab) == ["Mar 22 to Apr 19"]
  expect tab.count(css(".lane .shaded")) == 1
}

test "the detail gives each stage's dates and length" {
  tab = open_tab("/")
  select(tab, acorn)
  expect tab.texts(css(".inspector .date")) == ["May 20", "Jul 14", "Aug 7", "Sep 21"]
  expect tab.texts(css(".inspector .length")) == ["55 days", "25 days", "45 days"]
}

test "a date can be chosen, and one that a month lacks becomes its last day" {
  tab = open_tab("/")
  select(tab, acorn)
  tab.type("Sow on: day", "31")
  tab.type("Sow on: month", "Jun")
  expect sown(tab, acorn) == "Jun 30" and sown(tab, zucchini) == "May 10"
  expect tab.texts(css(".lane .frost-tag")) == ["12 days past frost"]
}

test "a caged planting loses its cage only to the date that she ends on, in either order" {
  (day, is_free) = each((25, true), (5, false))
  tab = open_tab("/")
  select(tab, cucumber)
  choose_date(tab, "Sow on", "May", day, is_month_first: each(true, false))
  notice = "{cucumber} is out of cage A, since another planting needs it then."
  expect becomes_true(1s, () => tab.is_visible(notice) != is_free)

  caged: List<Text> = if is_free { ["Mizuna", cucumber] } else { ["Mizuna"] }
  for _ in 0..2 {
    expect sown(tab, cucumber) == "May {day}" and sown(tab, "Mizuna") == "Apr 1"
    expect tab.texts(css("[data-cage='0'] .turns b")) == caged
    expect tally(tab) == if is_free { "5 of 9" } else { "3 of 9" }
    tab.reload()
  }
}

test "a free cage ends a crossing, and a busy one says who has it" {
  tab = open_tab("/")
  select(tab, acorn)
  expect tab.is_disabled("In cage A")
  tab.click("In cage B")
  expect warnings(tab) == ["Golden Bantam corn can cross with Dakota Black popcorn"]

  select(tab, zucchini)
  expect tab.is_disabled("In cage B")
  expect tab.texts(css(".busy"))
    == ["Cage A is over Armenian cucumber then.", "Cage B is over Table Queen acorn then."]
}

test "a crop crosses if it's left to bloom, and not if it's picked" {
  tab = open_tab("/")
  select(tab, "Pak choi")
  expect tab.texts(css(".inspector .date")) == ["Apr 8", "May 29"]
  tab.click("In the open")
  expect warnings(tab)[2..] == ["Broccoli raab can cross with Pak choi"]
  expect tab.has_text(css(".safe-dates"), "Before Mar 29, start it under cover.")
  tab.click("Picked before it blooms")
  expect warnings(tab).size == 2 and tab.count(css(".lane .shaded")) == 0
}

// Whether any frost warning is in the window, and not behind the selected variety's sheet.
fn is_frost_in_sight(tab: BrowserTab, window_height: Int) -> Bool {
  sheet = tab.bounding_box(css(".inspector"))
  for (target, is_on_sheet) in [
    (css(".lane .frost-tag, .early h3, .late h3"), false),
    (css(".inspector .frost-tag"), true),
  ] {
    if tab.count(target) == 0 { continue }
    for box in tab.bounding_boxes(target) {
      is_in_window = box.y >= 0.0 and box.y + box.height <= F64(window_height)
      if is_in_window and box.overlaps(sheet) == is_on_sheet { return true }
    }
  }

  false
}

test "on a phone, choosing a date that's too late says so where she can see it" {
  tab = open_tab("/")
  tab.resize(390, 800)
  select(tab, "Waltham butternut")
  expect not is_frost_in_sight(tab, 800)
  tab.type("Sow on: month", "Jul")
  expect is_frost_in_sight(tab, 800)
}

test "whatever the window, a planting that's made late by its date or the form says so in sight" {
  (width, height) = each((340, 640), (800, 400), (1280, 640))
  tab = open_tab("/")
  tab.resize(width, height)
  select(tab, "Broccoli raab")
  tab.focus("Add variety")  // This scrolls her row out of the window.
  tab.type("Sow on: month", "Aug")
  expect is_frost_in_sight(tab, height)
  tab.press("ctrl+z")
  expect not is_frost_in_sight(tab, height)

  tab.click("Edit")
  tab.type("Days more to ripen", "365")
  tab.click("Save")
  expect is_frost_in_sight(tab, height)
  expect tab.texts(css(".inspector small", showing: "past frost")) == ["238 days past frost"]
}

test "whatever the window, a planting that's too early says so in sight, even if it's late too" {
  (width, height) = each((340, 640), (800, 400), (1280, 640))
  tab = open_tab("/")
  tab.resize(width, height)
  select(tab, "Broccoli raab")
  tab.focus("Add variety")  // This scrolls her row out of the window.
  tab.type("Sow on: month", "Jan")
  expect is_frost_in_sight(tab, height)

  tab.click("Edit")
  tab.type("Days more to ripen", "365")
  tab.click("Save")
  for place in [".inspector", ".lane"] {
    expect tab.texts(css("{place} .frost-tag")) == ["35 days too early", "148 days past frost"]
    tags = tab.bounding_boxes(css("{place} .frost-tag"))
    expect not tags[0].overlaps(tags[1])
  }
}
