// What each part of the page says of a planting that flowers before it can go outdoors.
import test_tabs { css, open_tab }
import ./helpers/driving { grab, pull, select, sow }
import ./helpers/landmarks { acorn, corn, zucchini }
import ./helpers/reading { jobs_for, safe_dates, sown, tally, warnings }

with test_tabs

test "a move into the spring frost says so before the bar is let go, and has a remedy" {
  tab = open_tab("/")
  select(tab, acorn)
  expect safe_dates(tab) == ["Mar 2 to Mar 30", "Jun 3 to Jun 18"]
  sow(tab, acorn, "Mar", 2)
  expect tab.texts(css(".inspector .date"))[1] == "Apr 26"
  expect tab.count(css(".early, .frost-tag")) == 0 and tally(tab) == "7 of 9"

  x = grab(tab, acorn)
  pull(tab, x, 7)  // One day alone is too short a way to begin a drag.
  pull(tab, x, -1)
  expect tab.texts(css(".early [role=alert]")) == ["{acorn} would flower too early"]
  expect tab.is_visible("Its first flower comes on Apr 25, 1 day before it can go outdoors.")
  expect tab.texts(css("[data-id='2'] .frost-tag")) == ["1 day too early"]
  expect tally(tab) == "6 of 9"

  tab.pointer_up()
  tab.click("{acorn}: Sow 94 days later")
  expect sown(tab, acorn) == "Jun 3" and tab.count(css(".early, .frost-tag")) == 0
}

test "a later spring frost can make a planting too early" {
  tab = open_tab("/")
  sow(tab, acorn, "Mar", 2)
  tab.type("Last spring frost: day", "26")
  expect warnings(tab).has("{acorn} would flower too early") and tally(tab) == "6 of 9"
}

test "flowers in the frost give no true seed, and a picked crop has none to lose" {
  tab = open_tab("/")
  sow(tab, corn, "Jan", 12)
  sow(tab, acorn, "Jan", 20)
  sow(tab, "Pak choi", "Jan", 1)
  expect tally(tab) == "7 of 9"
  expect warnings(tab) == ["{acorn} would flower too early", "{corn} would flower too early"]
  expect jobs_for(tab, corn)[1..] == ["May 15: Seed would be ripe now, but it flowered too early"]
  expect jobs_for(tab, acorn)[1..] == ["May 24: Seed would be ripe now, but it flowered too early"]
  expect tab.count(css(".jobs .trouble")) == 2
}

test "a planting that's too early still crosses" {
  tab = open_tab("/")
  sow(tab, acorn, "Mar", 1)
  sow(tab, zucchini, "Mar", 20)
  expect warnings(tab)[..2]
    == ["{acorn} would flower too early", "{zucchini} can cross with {acorn}"]
  expect tab.texts(css(".crossing > p"))[0].ends_with("May 1 to May 22.")
  expect tally(tab) == "5 of 9"
}

test "a hardy crop can flower four weeks sooner, and a cage makes no difference" {
  tab = open_tab("/")
  select(tab, "Mizuna")
  expect safe_dates(tab) == ["Feb 7 to Apr 23", "May 3 to Jul 3"]
  sow(tab, "Mizuna", "Feb", 6)
  expect warnings(tab).has("Mizuna would flower too early") and tally(tab) == "4 of 9"
  expect tab.texts(css("[data-cage='0'] .turns b")) == ["Mizuna", "Armenian cucumber"]
}

test "a planting that's both early and late gets both warnings, and the autumn frost's job" {
  tab = open_tab("/")
  sow(tab, acorn, "Mar", 1)
  tab.type("First autumn frost: month", "Jun")
  expect warnings(tab).filter(it => it.starts_with(acorn))
    == ["{acorn} would flower too early", "{acorn} won’t ripen before frost"]
  expect jobs_for(tab, acorn)[1..] == ["Jul 3: Seed would be ripe now, but frost comes first"]
  expect tab.has_text(css(".safe-dates"), "without flowering too early")
  expect tab.count(css(".early button")) == 0
}
