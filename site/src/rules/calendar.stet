// A plan is for any year, so it counts days from the start of a growing year that has no leap day.
import json { Json }
import ./span { Span }

pub const days_in_year = 365

// A day on which something can be sown. What follows from a late sowing may run into the next
// year, so those days are plain Ints.
pub type Day = Int where 0 <= it < days_in_year

pub fn nearest_day(day: Int) -> Day { day.clamp(0, days_in_year - 1) }

pub table Month | label: Str | length: Int {
  january       | "Jan"      | 31
  february      | "Feb"      | 28
  march         | "Mar"      | 31
  april         | "Apr"      | 30
  may           | "May"      | 31
  june          | "Jun"      | 30
  july          | "Jul"      | 31
  august        | "Aug"      | 31
  september     | "Sep"      | 30
  october       | "Oct"      | 31
  november      | "Nov"      | 30
  december      | "Dec"      | 31
}

// The growing year starts in midwinter, so that one summer is never split between two of them.
pub table Calendar | label: Str | first_month: Month {
  northern         | "Northern" | :january
  southern         | "Southern" | :july
}

pub Calendar is Json

// A month, and where it lies in the growing year.
pub data MonthSpan { month: Month, days: Span }

// Returns the twelve months, in the order that this growing year has them.
pub fn Calendar.months(self) -> List<MonthSpan> {
  var months = List<MonthSpan>(), first = 0
  for offset in 0..12 {
    month = Month.all[(Int(@first_month) + offset) % 12]
    months.push(MonthSpan { month, days: Span { first, last: first + month.length - 1 } })
    first += month.length
  }

  months
}

// Returns the month that has this day, which may be in the year before or a year after.
pub fn Calendar.month_at(self, day: Int) -> MonthSpan {
  day_of_year = day.floor_mod(days_in_year)
  found = @months().first_where(it => it.days.has(day_of_year)) else panic("months fill the year")
  shift = day - day_of_year
  MonthSpan {
    ..found,
    days: Span { first: found.days.first + shift, last: found.days.last + shift },
  }
}

// Returns the day that has this date. A number past the end of the month gives its last day.
pub fn Calendar.day(self, month: Month, number: Int) -> Day {
  found = @months().first_where(it => it.month == month) else panic("a year has every month")
  found.days.first + number.clamp(1, month.length) - 1
}

pub fn Calendar.day_of_month(self, day: Int) -> Int { day - @month_at(day).days.first + 1 }

// Writes a day as "May 20".
pub fn Calendar.date(self, day: Int) -> Text {
  date = "{@month_at(day).month.label} {@day_of_month(day)}"
  years = day.floor_div(days_in_year)
  match years {
    0 => date
    1 => "{date} next year"
    -1 => "{date} last year"
    else => "{date} in {years} years"
  }
}

// Writes a span as "May 20 to Jun 3".
pub fn Calendar.dates(self, days: Span) -> Text {
  if days.length() == 1 { @date(days.first) } else { "{@date(days.first)} to {@date(days.last)}" }
}
