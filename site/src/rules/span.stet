// A run of days, which includes both its first and its last.
pub data Span { first: Int, last: Int } where first <= last

pub fn Span.has(self, day: Int) -> Bool { @first <= day <= @last }

pub fn Span.length(self) -> Int { @last - @first + 1 }

pub fn Span.overlaps(self, other: Span) -> Bool {
  claim result == any day in @first..=@last { other.first <= day <= other.last }

  @first <= other.last and other.first <= @last
}

// Returns the days that are in both spans.
pub fn Span.shared_with(self, other: Span) -> Span? {
  claim (result is none) == not @overlaps(other)
  claim if result is some(shared) {
    every day: Int { shared.has(day) == (@has(day) and other.has(day)) }
  }

  if not @overlaps(other) { return none }
  Span { first: max(@first, other.first), last: min(@last, other.last) }
}

test "spans that meet on one day share it, and neighbors share nothing" {
  week = Span { first: 1, last: 7 }
  expect week.length() == 7
  expect week.shared_with(Span { first: 7, last: 9 }) == Span { first: 7, last: 7 }
  expect week.shared_with(Span { first: 8, last: 9 }) is none
}
