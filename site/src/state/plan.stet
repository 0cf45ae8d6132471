// The garden that the page shows, and how a change is made to it.
import ../rules/change { Change }
import ../rules/crossings
import ../rules/planting { Planting }
import ../rules/sowing
import ../rules/span { Span }
import ../rules/varieties
import ./cage_notices
import ./history
import ./last_garden
import ./moves
import ./store
import ./trial

pub live garden = trial.outcome() else store.saved
pub live all_crossings = crossings.find(@garden)
pub live fault = varieties.first_fault(store.saved)

// Returns false, and says why, if another tab got there first.
pub fn apply(change: Change) -> ignorable Bool {
  before = copy store.saved
  if not history.make(change) { return false }
  for lost in change.uncovers(before) { cage_notices.show(lost) }
  true
}

// This runs whenever any tab saves, since what she was in the middle of was meant for the garden as
// it stood.
pub fn drop_unfinished() {
  trial.abandon()
  moves.end_detour()
  cage_notices.withdraw()
}

pub fn follow_other_tab() {
  drop_unfinished()
  history.clear()  // An undo here would erase what the other tab did.
  last_garden.read_again()
}

// Returns how long before its first day outdoors it would flower, or none if it isn't too early.
pub fn days_early(planting: Planting) -> Int? {
  if not sowing.is_too_early(@garden.season, planting) { return none }
  sowing.first_day_outdoors(@garden.season, planting.species) - planting.bloom().first
}

// Returns how long after the first frost the seed would ripen, or none if it's in time.
pub fn days_late(planting: Planting) -> Int? {
  frost = @garden.season.first_frost
  if planting.is_late(frost) { planting.ripe() - frost } else { none }
}

pub fn date(day: Int) -> Text { @garden.season.calendar.date(day) }
pub fn dates(days: Span) -> Text { @garden.season.calendar.dates(days) }
