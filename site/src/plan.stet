// The page's state.
import ./rules/sample
import ./rules/span { Span }

pub live garden = sample.new_garden()

pub fn date(day: Int) -> Text { @garden.season.calendar.date(day) }
pub fn dates(days: Span) -> Text { @garden.season.calendar.dates(days) }
