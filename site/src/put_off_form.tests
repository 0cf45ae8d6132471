import json
import test_tabs { BrowserTab, css, open_tab }
import ./helpers/driving {
  add_corn, ask_to_put_off, choose, mark, open_garden, save_while_asleep, sow,
}
import ./helpers/landmarks { acorn, butternut, cucumber }
import ./helpers/reading { has_saved, jobs_for, notices, sown, tally, warnings }
import ./model { SmallPlot }
import ./rules/catalog { Crop }
import ./rules/fixtures { garden_of, melon, squash }

with test_tabs

// In Fig. 1's order, they're the three squashes, two corns, melon, cucumber and three greens.
const sample_dates = "May 10, May 20, May 15, May 12, May 8, May 25, Jun 1, Apr 1, Apr 5, Apr 8"

fn dates(tab: BrowserTab) -> Text { tab.texts(css(".bar .start")).join(", ") }

fn outlook(tab: BrowserTab) -> Text { tab.texts(css("#put-off-outlook")).join("") }

fn overlaps(tab: BrowserTab) -> List<Text> {
  tab.texts(css(".crossing > p")).map(it => it.cut_last(',').1 else "").map(it => Text(it.trim()))
}

test "the form opens at the last frost and a week, and canceling changes nothing" {
  tab = open_tab("/")
  before = tab.screen()
  choose(tab, "Put off sowings…")
  expect tab.value("From: month") == "april" and tab.value("From: day") == "25"
  expect tab.value("By") == "7" and outlook(tab) == "7 sowings would move."
  tab.type("By", each("7", "3", "29"))
  if each(true, false) { tab.click("Cancel") } else { tab.press("escape") }
  expect tab.screen() == before and tab.stored(:local, "garden") is none

  tab.type("Last spring frost: month", "May")
  choose(tab, "Put off sowings…")
  expect tab.value("By") == "7" and outlook(tab) == "2 sowings would move."
}

test "putting off is one step to undo and redo" {
  tab = open_tab("/")
  ask_to_put_off(tab, "May", 15, "7")
  expect outlook(tab) == "4 sowings would move." and dates(tab) == sample_dates
  tab.click("Put off")
  moved = "May 10, May 27, May 22, May 12, May 8, Jun 1, Jun 8, Apr 1, Apr 5, Apr 8"
  expect dates(tab) == moved and notices(tab) == ["Put off 4 sowings by 7 days."]
  expect overlaps(tab)[0] == "Jul 18 to Jul 24." and tally(tab) == "5 of 9"
  expect tab.count(css("dialog")) == 0

  tab.click("Undo")
  expect dates(tab) == sample_dates and tab.is_disabled("Undo")
  tab.click("Redo")
  expect dates(tab) == moved
}

test "it may end a crossing, and outlasts a reload" {
  tab = open_tab("/")
  ask_to_put_off(tab, "May", 16, "14")
  tab.click("Put off")
  if each(true, false) { tab.reload() }
  expect dates(tab) == "May 10, Jun 3, May 15, May 12, May 8, Jun 8, Jun 15, Apr 1, Apr 5, Apr 8"
  expect warnings(tab) == ["Golden Bantam corn can cross with Dakota Black popcorn"]
  expect tally(tab) == "7 of 9"
}

test "caged and picked crops move like the rest, and the frosts don't" {
  tab = open_tab("/")
  ask_to_put_off(tab, "Jan", 1, "10")
  tab.click("Put off")
  expect notices(tab) == ["Put off 10 sowings by 10 days."]
  expect dates(tab)
    == "May 20, May 30, May 25, May 22, May 18, Jun 4, Jun 11, Apr 11, Apr 15, Apr 18"
  expect jobs_for(tab, "Pak choi")[1] == "Jun 8: Pick the last of it, before it blooms"
  expect tab.texts(css(".bar .cage")) == ["A", "A"] and overlaps(tab)[1] == "Jul 26 to Aug 6."
  expect tab.value("Last spring frost: month") == "april"
    and tab.value("Last spring frost: day") == "25"
  expect tab.value("First autumn frost: month") == "october"
    and tab.value("First autumn frost: day") == "20"
}

test "if no sowing would move, there's nothing to confirm" {
  tab = open_tab("/")
  ask_to_put_off(tab, "Jun", 2, "7")
  tab.press_in("By", "enter")
  expect outlook(tab) == "No sowing would move." and tab.is_disabled("Put off")
  expect notices(tab).is_empty() and tab.stored(:local, "garden") is none
}

test "only a whole number of days from 1 to 28 is taken" {
  tab = open_tab("/")
  ask_to_put_off(tab, "Jun", 1, "28")
  for typed in ["0", "29", "-3", "2.5", "", "a week", "99999999999999999999"] {
    tab.type("By", "28")
    expect outlook(tab) == "1 sowing would move." and tab.is_enabled("Put off")
    tab.type("By", typed)
    tab.press_in("By", "enter")
    expect outlook(tab) == "Enter a whole number of days, from 1 to 28."
    expect tab.is_disabled("Put off") and dates(tab) == sample_dates
  }

  tab.type("By", "1")
  tab.click("Put off")
  expect sown(tab, cucumber) == "Jun 2" and notices(tab) == ["Put off 1 sowing by 1 day."]
}

test "it may start a crossing" {
  tab = open_tab("/")
  choose(tab, "Start with bare beds")
  add_corn(tab, "Slow corn", 1, ["90", "10", "40"])
  add_corn(tab, "Quick corn", 10, ["60", "10", "40"])
  expect tally(tab) == "2 of 2, All clear"
  ask_to_put_off(tab, "May", 5, "28")
  tab.click("Put off")
  expect dates(tab) == "May 1, Jun 7" and overlaps(tab) == ["Aug 3 to Aug 11."]
  expect tally(tab) == "0 of 2"
}

test "a sowing may go to Dec 31, and if one would go past it, the whole request is refused" {
  tab = open_tab("/")
  sow(tab, "Pak choi", "Dec", 25)
  ask_to_put_off(tab, "Jun", 1, "7")
  tab.press_in("By", "enter")
  expect outlook(tab).starts_with("Pak choi would go past Dec 31,") and tab.is_disabled("Put off")
  expect sown(tab, cucumber) == "Jun 1"
  tab.type("By", "6")
  tab.click("Put off")
  expect sown(tab, cucumber) == "Jun 7" and sown(tab, "Pak choi") == "Dec 31"
}

test "in the south, January comes after December" {
  tab = open_tab("/")
  tab.type("Hemisphere", "Southern")
  sow(tab, "Pak choi", "Jan", 5)
  before = dates(tab)
  expect sown(tab, cucumber) == "Nov 29"
  ask_to_put_off(tab, "Nov", 25, "3")
  tab.click("Put off")
  expect sown(tab, cucumber) == "Dec 2" and sown(tab, "Pak choi") == "Jan 8"
  expect dates(tab) == before.replace("Nov 29", "Dec 2").replace("Jan 5", "Jan 8")
}

test "seed that it pushes past frost is reported, but not seed that was late already" {
  tab = open_tab("/")

  // The butternut, the popcorn and the cucumber have 24, 25 and 26 days to spare.
  ask_to_put_off(tab, "Apr", 25, "24")
  tab.click("Put off")
  expect notices(tab) == ["Put off 7 sowings by 24 days."]
  for (days, late) in [("1", butternut), ("2", "Dakota Black popcorn and 1 more")] {
    tab.reload()
    ask_to_put_off(tab, "Apr", 25, days)
    tab.click("Put off")
    expect notices(tab)[0] == "Now {late} won’t ripen before frost." and notices(tab).size == 2
  }
}

test "what's already sown stays, and isn't counted" {
  tab = open_tab("/")
  mark(tab, cucumber)
  ask_to_put_off(tab, "Jun", 1, "7")
  expect outlook(tab) == "No sowing would move. 1 planting is already sown, and would stay."
  expect tab.is_disabled("Put off")
  tab.click("Cancel")

  // These land on days that have passed, as a drag may.
  mark(tab, acorn)
  ask_to_put_off(tab, "May", 15, "3")
  expect outlook(tab) == "2 sowings would move. 2 plantings are already sown, and would stay."
  tab.click("Put off")
  expect dates(tab) == sample_dates.replace("May 15", "May 18").replace("May 25", "May 28")
  expect notices(tab) == ["Put off 2 sowings by 3 days."]
}

test "a cage that's lost is reported, and the one Undo gives it back" {
  tab = open_tab("/")
  mark(tab, cucumber)
  before = tab.stored(:local, "garden")

  // The mizuna's turn ends on Jun 17, and the cucumber's begins 23 days later.
  ask_to_put_off(tab, "Apr", 1, "23")
  tab.click("Put off")
  expect notices(tab) == [
    "Put off 9 sowings by 23 days.",
    "Mizuna is out of cage A, since another planting needs it then.",
  ]
  expect tab.count(css(".bar .cage")) == 1
    and warnings(tab).has("Mizuna can cross with Broccoli raab")
  tab.click("Undo")
  expect tab.stored(:local, "garden") == before
}

test "a refusal names the first row in Fig. 1, and the south's last day is Jun 30" {
  tab = open_garden(garden_of([squash(100), melon(364), squash(360)]))
  tab.type("Hemisphere", "Southern")
  choose(tab, "Put off sowings…")
  expect outlook(tab).starts_with("Squash 360 would go past Jun 30,")
  tab.type("By", "4")
  expect outlook(tab).starts_with("Melon 364 would go past Jun 30,")
}

test "the form follows another tab's work, and if it slept through that, asks again" {
  is_heard = each(true, false)
  tab = open_tab("/")
  ask_to_put_off(tab, "May", 15, "7")
  newest = garden_of([squash(100), squash(140)])
  if is_heard {
    tab.store(:local, "garden", json.encode(newest))
  } else {
    save_while_asleep(tab, newest)
    tab.click("Put off")
    expect notices(tab).size == 1 and tab.has_text(css(".toast"), "Another tab")
  }

  expect outlook(tab) == "1 sowing would move." and has_saved(tab, newest)
  tab.click("Put off")
  expect dates(tab) == "Apr 11, May 28"
}

test "it can all be done by keyboard" {
  tab = open_tab("/")
  tab.resize(390, 800)
  tab.press_in("Garden", "enter")
  tab.press("enter")
  expect tab.is_focused("From: month")
  for key in ["down", "tab", "up", "tab", "3", "enter"] { tab.press(key) }
  expect notices(tab) == ["Put off 2 sowings by 3 days."] and tab.is_focused("Garden")
  tab.press("ctrl+z")
  expect dates(tab) == sample_dates
}

test "the form fits a phone, even when it names a long variety" {
  tab = open_garden(garden_of([Planting { ..squash(364), name: "Squash".repeat(20) }]))
  tab.resize(390, 800)
  choose(tab, "Put off sowings…")
  expect outlook(tab).starts_with("SquashSquash") and not tab.overflows_horizontally(css("dialog"))
  for box in tab.bounding_boxes(css("dialog, dialog :is(select, input, button, p)")) {
    expect box.x >= 0.0 and box.x + box.width <= 390.0 and box.y + box.height <= 800.0
  }
}

type DayInJanuary = Int where 1 <= it <= 17

test "the count and the dates agree with the day-by-day model, and Undo restores the garden" (
  plot: SmallPlot,
  from: DayInJanuary,
  days: PutOffDays,
) {
  garden = plot.garden()
  tab = open_garden(garden)
  ask_to_put_off(tab, "Jan", from, "{days}")
  expected = model.days_sown_once_put_off(garden, from - 1, days)
  moved = garden.plantings.count((id, was) => expected[id] != was.sown)
  expect outlook(tab).starts_with(if moved == 0 { "No sowing" } else { "{moved} sowing" })
  if moved == 0 { return }

  tab.click("Put off")
  expect tab.has_text(css(".toast", showing: "Put off"), "Put off {moved} sowing")
  for id, was in garden.plantings {
    expect sown(tab, was.name) == garden.season.calendar.date(expected[id])
  }

  tab.click("Undo")
  expect has_saved(tab, garden)
}

test "sixty varieties that share eight cages are put off together, and keep them" {
  set_time_limit(120s)
  plantings = List.filled_by(60, number => Planting {
    ..squash(number / 8 * 20, isolation: :caged(number % 8)),
    name: "Variety {number}",
    species: Crop.all[number / 8].species(),
  })

  var garden = Garden(garden_of([]).season, 0, 8)
  for planting in plantings { _ = garden.add(planting) }
  tab = open_garden(garden)
  ask_to_put_off(tab, "Jan", 1, "28")
  tab.click("Put off")
  expect notices(tab) == ["Put off 60 sowings by 28 days."] and tab.count(css(".bar .cage")) == 60
  expect sown(tab, "Variety 0") == "Jan 29" and sown(tab, "Variety 59") == "Jun 18"
}
