// The page's state.
import ./rules/crossings
import ./rules/planting { Planting }
import ./rules/sample
import ./rules/span { Span }

pub live garden = sample.new_garden()
pub live all_crossings = crossings.find(@garden)

// Returns how long after the first frost the seed would ripen, or none if it's in time.
pub fn days_late(planting: Planting) -> Int? {
  frost = @garden.season.first_frost
  if planting.is_late(frost) { planting.ripe() - frost } else { none }
}

pub fn date(day: Int) -> Text { @garden.season.calendar.date(day) }
pub fn dates(days: Span) -> Text { @garden.season.calendar.dates(days) }
