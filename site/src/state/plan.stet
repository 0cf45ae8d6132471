// The garden that the page shows, and how a change is made to it.
import ../rules/change { Change }
import ../rules/crossings
import ../rules/span { Span }
import ../rules/varieties
import ./cage_notices
import ./history
import ./last_garden
import ./moves
import ./store
import ./trial

pub live garden = trial.outcome() else store.saved
pub live all_crossings = crossings.find(@garden)
pub live fault = varieties.first_fault(store.saved)

// Returns false, and says why, if another tab got there first.
pub fn apply(change: Change) -> ignorable Bool {
  before = copy store.saved
  if not history.make(change) { return false }
  for lost in change.uncovers(before) { cage_notices.show(lost) }
  true
}

// This runs whenever any tab saves, since what she was in the middle of was meant for the garden as
// it stood.
pub fn drop_unfinished() {
  trial.abandon()
  moves.end_detour()
  cage_notices.withdraw()
}

pub fn follow_other_tab() {
  drop_unfinished()
  history.clear()  // An undo here would erase what the other tab did.
  last_garden.read_again()
}

pub fn date(day: Int) -> Text { @garden.season.calendar.date(day) }
pub fn dates(days: Span) -> Text { @garden.season.calendar.dates(days) }
