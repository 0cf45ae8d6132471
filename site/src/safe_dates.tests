// A date is shown as safe exactly if choosing it gives true seed, however she gets there.
import json
import test_tabs { BrowserTab, open_tab }
import ./helpers/driving { grab, pull, select }
import ./helpers/landmarks { cucumber }
import ./helpers/reading { dates_under, jobs_for, safe_dates, sown }
import ./rules/calendar { Calendar, Day, Month }
import ./rules/change { Change }
import ./rules/sample

with test_tabs

const year = Calendar.northern

// Reads a date such as "May 20".
fn day_of(date: Str) -> Day {
  (label, number) = date.cut(' ')
  month = Month.all.first_where(it => it.label == label) else panic("no month in {date}")
  year.day(month, number?.to_int() else panic("no day in {date}"))
}

fn is_among(date: Str, runs: [Text]) -> Bool {
  runs.any(run => {
    (first, last) = run.cut_text(" to ")
    day_of(first) <= day_of(date) <= day_of(last else first)
  })
}

fn gives_true_seed(tab: BrowserTab, name: Str) -> Bool {
  jobs_for(tab, name).any(job => job.ends_with("Collect seed"))
}

// For the two that share cage A, these fall before, in and after the other's turn, and in frost.
const stops: List<Text> = ["Mar 10", "Apr 10", "May 1", "May 25", "Jun 20", "Jul 10"]

test "wherever a bar is held, the dates that are shown are those where letting go gives true seed" {
  set_time_limit(120s)
  name = each(cucumber, "Mizuna", "Broccoli raab")
  tab = open_tab("/")
  start = day_of(sown(tab, name) else panic("no date"))
  for last in stops {
    x = grab(tab, name)
    var is_shown = List<Bool>()
    for held in stops {
      pull(tab, x, day_of(held) - start)
      is_shown.push(is_among(last, safe_dates(tab)))
      is_shown.push(is_among(last, dates_under(tab, ".lane .shaded")))
    }

    pull(tab, x, day_of(last) - start)
    tab.pointer_up()
    expect sown(tab, name) == last
    expect is_shown == List.filled(is_shown.size, gives_true_seed(tab, name))
    tab.press("ctrl+z")
  }
}

test "whichever dates she passes through in the fields, it's as if she had gone straight there" {
  set_time_limit(120s)
  (id, name) = each((7, cucumber), (8, "Mizuna"))
  first = each("Apr", "May", "Jun")
  tab = open_tab("/")
  select(tab, name)
  for (field, choice) in [
    ("month", first),
    ("day", each("5", "25")),
    ("month", each("Apr", "May")),
    ("day", "28"),
    ("day", "2"),
    ("month", "Jun"),
  ] {
    runs = safe_dates(tab)
    tab.type("Sow on: {field}", choice)
    date = sown(tab, name) else panic("no date")
    straight = Change.sow(id, day_of(date)).applied_to(sample.new_garden())
    expect (tab.stored(:local, "garden") else json.encode(sample.new_garden()))
      == json.encode(straight)
    expect gives_true_seed(tab, name) == is_among(date, runs)
  }
}
