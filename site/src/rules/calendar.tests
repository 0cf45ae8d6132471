import time

test "every date agrees with the standard calendar" {
  (calendar, start) = each((Calendar.northern, "2026-01-01"), (Calendar.southern, "2026-07-01"))
  new_year = time.Date.parse(start) else panic("not a date")
  for day in 0..days_in_year {
    date = new_year.plus_days(day) else panic("not a date")
    month = Month.all[date.month - 1]
    expect calendar.date(day) == "{month.label} {date.day}"
    expect calendar.day(month, date.day) == day
  }
}

test "a day outside the growing year says which year it's in" {
  expect Calendar.northern.date(-1) == "Dec 31 last year"
  expect Calendar.northern.date(365) == "Jan 1 next year"
  expect Calendar.southern.date(761) == "Aug 1 in 2 years"
}

expect Calendar.northern.day(:february, 31) == 58
expect Calendar.northern.dates(Span { first: 30, last: 31 }) == "Jan 31 to Feb 1"
expect Calendar.northern.dates(Span { first: 30, last: 30 }) == "Jan 31"
