// What follows when a date that she chooses under "Sow on" costs a planting its cage.
import test_tabs { BrowserTab, css, open_tab, wait }
import ../helpers/driving { choose_date, grab, pull, save_while_asleep, select, sow }
import ../helpers/landmarks { bar, cucumber }
import ../helpers/reading { has_saved, notices, safe_dates, sown, tally }
import ../rules/change { Change }
import ../rules/sample

with test_tabs

const lost_cage = "{cucumber} is out of cage A, since another planting needs it then."

// Returns the cucumber's date, and the letter of any cage that it's in.
fn cucumber_bar(tab: BrowserTab) -> Text {
  tab.texts(css("[data-id='7'] .bar :is(.start, .cage)")).join(" in ")
}

fn is_caged(tab: BrowserTab) -> Bool { tab.texts(css(".turns b")).has(cucumber) }

// Opens the sample, and chooses a date for the cucumber on the last day of the mizuna's turn.
fn open_on_detour() -> BrowserTab {
  tab = open_tab("/")
  sow(tab, cucumber, "May", 9)
  tab
}

test "the dates that stay shaded after a date has cost the cage are safe for a drag or a key too" {
  tab = open_on_detour()
  expect not is_caged(tab) and safe_dates(tab) == ["Mar 15 to Apr 20", "May 10 to Jun 27"]
  if each(true, false) {
    tab.press_in(bar(cucumber), "right")
  } else {
    pull(tab, grab(tab, cucumber), 16)
    expect is_caged(tab)
    tab.pointer_up()
  }

  wait(1s)
  expect is_caged(tab) and tally(tab) == "5 of 9" and tab.count(css(".toast")) == 0
}

test "a date that cost the cage on the way leaves no step to undo" {
  tab = open_on_detour()
  match each(0..4) {
    0 => tab.click("Undo")
    1 => tab.click("Move it back")
    2 => {
      tab.type("Sow on: day", "25")
      tab.click("Undo")
    }
    else => {
      tab.type("Sow on: day", "1")
      tab.type("Sow on: month", "Jun")
    }
  }

  wait(1s)
  expect sown(tab, cucumber) == "Jun 1" and is_caged(tab)
  expect tab.is_disabled("Undo") and tab.count(css(".toast")) == 0
}

type Afterward = close | reload | other_change | other_tab

test "once she has gone on to something else, the cage is lost, and the shading says so" {
  afterward = Afterward.all[each(0..Afterward.all.size)]
  tab = open_on_detour()
  match afterward {
    :close => tab.click("Close")
    :reload => tab.reload()
    :other_change => tab.type("Cages", "3")
    :other_tab => open_tab("/").type("Cages", "3")
  }

  if afterward is :close | :reload { select(tab, cucumber) }
  expect safe_dates(tab) == ["Mar 15 to Apr 20"]
  tab.type("Sow on: day", "25")
  expect not is_caged(tab)
  expect tab.value("Cages") == if afterward is :close | :reload { "2" } else { "3" }
}

test "a tab that slept halfway through a date doesn't save the garden that it started from" {
  tab = open_on_detour()
  newest = Change.set_cage_count(3).applied_to(sample.new_garden())
  save_while_asleep(tab, newest)
  tab.type("Sow on: day", "25")
  expect has_saved(tab, newest) and tab.has_text(css(".toast"), "Another tab")
  expect tab.is_disabled("Undo") and tab.is_disabled("Redo")
}

test "“Move it back” still works once she has selected something else, and can be redone" {
  tab = open_on_detour()
  expect cucumber_bar(tab) == "May 9" and tally(tab) == "3 of 9"
  select(tab, "Mizuna")
  tab.click("Move it back")
  expect cucumber_bar(tab) == "Jun 1 in A" and tally(tab) == "5 of 9" and tab.is_disabled("Undo")
  tab.click("Redo")
  wait(1s)
  expect cucumber_bar(tab) == "May 9" and notices(tab).is_empty()
}

test "a drag that's abandoned doesn't end the detour" {
  tab = open_on_detour()
  pull(tab, grab(tab, cucumber), 16)
  expect cucumber_bar(tab) == "May 25 in A"
  tab.press("escape")
  tab.pointer_up()
  expect cucumber_bar(tab) == "May 9" and tab.is_visible(lost_cage)
  expect safe_dates(tab) == ["Mar 15 to Apr 20", "May 10 to Jun 27"]

  tab.press("right")
  wait(1s)
  expect cucumber_bar(tab) == "May 10 in A" and notices(tab).is_empty()
  tab.click("Undo")
  expect cucumber_bar(tab) == "Jun 1 in A" and tab.is_disabled("Undo")
}

test "a remedy ends the detour, and is a step of its own" {
  tab = open_on_detour()
  tab.click("{cucumber}: Use cage B")
  wait(1s)
  expect cucumber_bar(tab) == "May 9 in B" and tally(tab) == "5 of 9" and notices(tab).is_empty()
  tab.click("Undo")
  expect cucumber_bar(tab) == "May 9" and safe_dates(tab) == ["Mar 15 to Apr 20"]
  tab.click("Undo")
  expect cucumber_bar(tab) == "Jun 1 in A"
}

test "a date in the variety form is one move, so it's never a detour" {
  is_free = each(true, false)
  tab = open_tab("/")
  select(tab, cucumber)
  tab.click("Edit")
  choose_date(tab, "Sowing date", "May", if is_free { 25 } else { 5 })
  tab.click("Save")
  if is_free {
    expect cucumber_bar(tab) == "May 25 in A" and notices(tab).is_empty()
  } else {
    expect cucumber_bar(tab) == "May 5" and notices(tab) == [lost_cage]
    expect not tab.is_visible("Move it back")
  }
}
