// What each part of the page does with a planting that's marked as already sown.
import test_tabs { css, open_tab }
import ./helpers/driving { choose, grab, mark, pull, save_while_asleep, select, sow }
import ./helpers/landmarks { acorn, bar, mark_box, zucchini }
import ./helpers/reading { jobs_for, safe_dates, sown, tally, warnings }
import ./rules/fixtures { garden_of, squash }

with test_tabs

test "a mark shows on the row and the job, and can be undone or taken off" {
  tab = open_tab("/")
  expect tab.count(css(".sown")) == 0
  mark(tab, zucchini)
  expect tab.texts(css("[data-id='1'] .sown")) == ["Already sown"] and tab.count(css(".sown")) == 1
  expect jobs_for(tab, zucchini)[0] == "May 10: Already sown"
  expect warnings(tab)[0] == "{zucchini} can cross with {acorn}" and tally(tab) == "5 of 9"

  if each(true, false) { tab.click("Undo") } else { tab.click(css(mark_box)) }
  expect tab.count(css(".sown")) == 0 and not tab.is_checked(css(mark_box))
  tab.press_in(bar(zucchini), "right")
  expect jobs_for(tab, zucchini)[0] == "May 11: Sow"
}

test "a mark outlasts a reload, and comes back with the last garden" {
  tab = open_tab("/")
  mark(tab, zucchini)
  tab.reload()
  expect jobs_for(tab, zucchini)[0] == "May 10: Already sown"
  choose(tab, "Start with bare beds")
  choose(tab, "Bring back the last garden")
  expect jobs_for(tab, zucchini)[0] == "May 10: Already sown"
}

test "a marked planting has no shading, and Fig. 2 says why" {
  tab = open_tab("/")
  mark(tab, zucchini)
  expect tab.count(css(".lane .shaded")) == 0
  expect tab.has_text(css(".safe-dates"), "It’s already sown")
}

test "no drag, key, date field or edit moves it" {
  tab = open_tab("/")
  mark(tab, zucchini)
  tab.reload()
  pull(tab, grab(tab, zucchini), 10)
  expect sown(tab, zucchini) == "May 10"
  tab.pointer_up()
  for key in ["right", "shift+left"] { tab.press_in(bar(zucchini), key) }
  expect sown(tab, zucchini) == "May 10" and tab.is_disabled("Undo")
  expect tab.is_disabled("Sow on: month") and tab.is_disabled("Sow on: day")

  tab.click("Edit")
  expect tab.is_disabled("Sowing date: month") and tab.is_disabled("Sowing date: day")
  tab.type("Days more to ripen", "46")
  tab.click("Save")
  tab.click("In cage B")
  jobs = jobs_for(tab, zucchini)
  expect jobs[0] == "May 10: Already sown" and jobs[3] == "Sep 5: Collect seed"
}

test "a date that's typed in the form is dropped if another tab marks the planting" {
  (tab, other) = (open_tab("/"), open_tab("/"))
  select(tab, zucchini)
  tab.click("Edit")
  tab.type("Sowing date: day", "20")
  mark(other, zucchini)
  expect tab.value("Sowing date: day") == "10"
  expect tab.is_visible("It’s already sown, so its date is fixed.")
  tab.click("Save")
  expect jobs_for(tab, zucchini)[0] == "May 10: Already sown"
}

test "a mark that a sleeping tab refuses isn't left ticked" {
  tab = open_tab("/")
  select(tab, zucchini)
  save_while_asleep(tab, garden_of([squash(100)]))
  tab.click(css(mark_box))
  expect tab.has_text(css(".toast"), "Another tab") and not tab.is_checked(css(mark_box))
}

test "changing hemisphere treats it like any other" {
  tab = open_tab("/")
  if each(true, false) { mark(tab, zucchini) }
  tab.type("Hemisphere", "Southern")
  expect sown(tab, zucchini) == "Nov 7"
}

test "no remedy moves it, or moves another to a day that has passed, though she may" {
  tab = open_tab("/")
  mark(tab, zucchini)
  expect tab.texts(css(".remedies"))[..3] == [
    "{zucchini} Use cage B",
    "{acorn} Sow 14 days later Use cage B",
    "Golden Bantam corn Sow 28 days later Use cage B",
  ]

  sow(tab, "Golden Bantam corn", "Apr", 30)
  expect safe_dates(tab) == ["Feb 25 to Apr 30", "Jun 9 to Jun 19"]
  expect sown(tab, "Golden Bantam corn") == "Apr 30" and tally(tab) == "7 of 9"
}

test "when a mark leaves no remedy, the page says why" {
  tab = open_tab("/")
  tab.type("Cages", "1")
  mark(tab, zucchini)
  sow(tab, "Pak choi", "Jul", 1)
  tab.click(css(mark_box))
  expect tab.texts(css(".crossing:first-child small")) == [
    "It’s already sown, and no cage is free.",
    "It has no safe date outdoors from Jul 1 on, and no cage is free.",
  ]
}
