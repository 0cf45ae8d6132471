// A date is shown as safe exactly if choosing it gives true seed, however she gets there.
import json
import test_tabs { BrowserTab, css, open_tab, wait }
import ./helpers/driving { grab, pull, save_while_asleep, select, sow }
import ./helpers/landmarks { bar, cucumber }
import ./helpers/reading { dates_under, has_saved, jobs_for, safe_dates, sown, tally }
import ./rules/calendar { Calendar, Day, Month }
import ./rules/change { Change }
import ./rules/sample

with test_tabs

const year = Calendar.northern

// Reads a date such as "May 20".
fn day_of(date: Str) -> Day {
  (label, number) = date.cut(' ')
  month = Month.all.first_where(it => it.label == label) else panic("no month in {date}")
  year.day(month, number?.to_int() else panic("no day in {date}"))
}

fn is_among(date: Str, runs: [Text]) -> Bool {
  runs.any(run => {
    (first, last) = run.cut_text(" to ")
    day_of(first) <= day_of(date) <= day_of(last else first)
  })
}

fn gives_true_seed(tab: BrowserTab, name: Str) -> Bool {
  jobs_for(tab, name).any(job => job.ends_with("Collect seed"))
}

// For the two that share cage A, these fall before, in and after the other's turn, and in frost.
const stops: List<Text> = ["Mar 10", "Apr 10", "May 1", "May 25", "Jun 20", "Jul 10"]

test "wherever a bar is held, the dates that are shown are those where letting go gives true seed" {
  set_time_limit(120s)
  name = each(cucumber, "Mizuna", "Broccoli raab")
  tab = open_tab("/")
  start = day_of(sown(tab, name) else panic("no date"))
  for last in stops {
    x = grab(tab, name)
    var is_shown = List<Bool>()
    for held in stops {
      pull(tab, x, day_of(held) - start)
      is_shown.push(is_among(last, safe_dates(tab)))
      is_shown.push(is_among(last, dates_under(tab, ".lane .shaded")))
    }

    pull(tab, x, day_of(last) - start)
    tab.pointer_up()
    expect sown(tab, name) == last
    expect is_shown == List.filled(is_shown.size, gives_true_seed(tab, name))
    tab.press("ctrl+z")
  }
}

test "whichever dates she passes through in the fields, it's as if she had gone straight there" {
  set_time_limit(120s)
  (id, name) = each((7, cucumber), (8, "Mizuna"))
  first = each("Apr", "May", "Jun")
  tab = open_tab("/")
  select(tab, name)
  for (field, choice) in [
    ("month", first),
    ("day", each("5", "25")),
    ("month", each("Apr", "May")),
    ("day", "28"),
    ("day", "2"),
    ("month", "Jun"),
  ] {
    runs = safe_dates(tab)
    tab.type("Sow on: {field}", choice)
    date = sown(tab, name) else panic("no date")
    straight = Change.sow(id, day_of(date)).applied_to(sample.new_garden())
    expect (tab.stored(:local, "garden") else json.encode(sample.new_garden()))
      == json.encode(straight)
    expect gives_true_seed(tab, name) == is_among(date, runs)
  }
}

fn is_caged(tab: BrowserTab) -> Bool { tab.texts(css(".turns b")).has(cucumber) }

// Opens the sample, and picks a date for the cucumber on the last day of the mizuna's turn.
fn open_on_detour() -> BrowserTab {
  tab = open_tab("/")
  sow(tab, cucumber, "May", 9)
  tab
}

test "the dates that stay shaded after a pick has cost the cage are safe for a drag or a key too" {
  tab = open_on_detour()
  expect not is_caged(tab) and safe_dates(tab) == ["Mar 15 to Apr 20", "May 10 to Jun 27"]
  if each(true, false) {
    tab.press_in(bar(cucumber), "right")
  } else {
    pull(tab, grab(tab, cucumber), 16)
    expect is_caged(tab)
    tab.pointer_up()
  }

  wait(1s)
  expect is_caged(tab) and tally(tab) == "5 of 9" and tab.count(css(".toast")) == 0
}

test "a date that cost the cage on the way leaves no step to undo" {
  tab = open_on_detour()
  match each(0..4) {
    0 => tab.click("Undo")
    1 => tab.click("Move it back")
    2 => {
      tab.type("Sow on: day", "25")
      tab.click("Undo")
    }
    else => {
      tab.type("Sow on: day", "1")
      tab.type("Sow on: month", "Jun")
    }
  }

  wait(1s)
  expect sown(tab, cucumber) == "Jun 1" and is_caged(tab)
  expect tab.is_disabled("Undo") and tab.count(css(".toast")) == 0
}

type Afterward = close | reload | other_change | other_tab

test "once she has gone on to something else, the cage is lost, and the shading says so" {
  afterward = Afterward.all[each(0..Afterward.all.size)]
  tab = open_on_detour()
  match afterward {
    :close => tab.click("Close")
    :reload => tab.reload()
    :other_change => tab.type("Cages", "3")
    :other_tab => open_tab("/").type("Cages", "3")
  }

  if afterward is :close | :reload { select(tab, cucumber) }
  expect safe_dates(tab) == ["Mar 15 to Apr 20"]
  tab.type("Sow on: day", "25")
  expect not is_caged(tab)
  expect tab.value("Cages") == if afterward is :close | :reload { "2" } else { "3" }
}

test "a tab that slept halfway through a date doesn't save the garden that it started from" {
  tab = open_on_detour()
  newest = Change.set_cage_count(3).applied_to(sample.new_garden())
  save_while_asleep(tab, newest)
  tab.type("Sow on: day", "25")
  expect has_saved(tab, newest) and tab.has_text(css(".toast"), "Another tab")
  expect tab.is_disabled("Undo") and tab.is_disabled("Redo")
}
