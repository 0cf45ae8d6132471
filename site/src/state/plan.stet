// The page's state, which is the garden that's saved in the browser and what's being done to it.
import ../rules/calendar { Day }
import ../rules/change { Change }
import ../rules/crossings
import ../rules/garden { Garden, Id }
import ../rules/planting { Planting }
import ../rules/sowing
import ../rules/span { Span }
import ../rules/varieties
import ./cage_notices
import ./history
import ./last_garden
import ./store

// A change that's shown but not yet made, because a bar or a slider is still being dragged.
pub var trial: Change? = none
pub var selected_id: Id? = none

// Fig. 2 takes a date in two parts, so she may only be passing through one that has cost the
// selected planting its cage. This is the garden before that step. The planting's next move starts
// from here and replaces the step, unless she changes or selects something else first.
var before_detour: Garden? = none

pub live fault = varieties.first_fault(store.saved)

pub live garden = if @trial is some(trial) {
  trial.applied_to(if @is_dragging { @unmoved } else { store.saved })
} else {
  store.saved
}

pub live all_crossings = crossings.find(@garden)

live is_dragging = @trial is some(:sow(id, _)) and @selected_id == id
live unmoved = @before_detour else store.saved

// Safe dates go by where the move starts, since a cage that's lost on the way isn't lost yet.
live shaded = if @trial is none or @is_dragging { @unmoved } else { @garden }
pub live safe_spans = if @selected_id is some(id) { sowing.safe_spans(@shaded, id) } else { [] }

pub fn select(id: Id?) {
  if id != @selected_id { @before_detour = none }
  @selected_id = id
}

pub fn try_out(change: Change) { @trial = change }

pub fn abandon_trial() { @trial = none }

pub fn finish_trial() {
  is_on_detour = @is_dragging and @before_detour is not none
  apply(@trial.take() else return, may_be_passing: is_on_detour)
}

pub fn nudge(id: Id, day: Day) {
  select(id)
  apply(:sow(id, day), may_be_passing: @before_detour is not none)
}

// Returns false, and says why, if another tab got there first. Only a move of the selected planting
// may be passing.
pub fn apply(change: Change, may_be_passing: Bool = false) -> ignorable Bool {
  is_on_detour = may_be_passing and @before_detour is not none
  before = copy if is_on_detour { @unmoved } else { store.saved }
  if not history.make(change, replaces_last_step: is_on_detour) { return false }
  for lost in change.uncovers(before) {
    if may_be_passing {
      @before_detour = before
      cage_notices.show_with_undo(lost)
    } else {
      cage_notices.show(lost)
    }
  }

  true
}

// Whatever she was in the middle of was meant for the garden as it stood.
pub fn drop_unfinished() {
  @trial = none
  @before_detour = none
  cage_notices.withdraw()
}

pub fn follow_other_tab() {
  drop_unfinished()
  history.clear()  // An undo here would erase what the other tab did.
  last_garden.read_again()
}

// Returns how long before its first day outdoors it would flower, or none if it isn't too early.
pub fn days_early(planting: Planting) -> Int? {
  if not sowing.is_too_early(@garden.season, planting) { return none }
  sowing.first_day_outdoors(@garden.season, planting.species) - planting.bloom().first
}

// Returns how long after the first frost the seed would ripen, or none if it's in time.
pub fn days_late(planting: Planting) -> Int? {
  frost = @garden.season.first_frost
  if planting.is_late(frost) { planting.ripe() - frost } else { none }
}

pub fn date(day: Int) -> Text { @garden.season.calendar.date(day) }
pub fn dates(days: Span) -> Text { @garden.season.calendar.dates(days) }
