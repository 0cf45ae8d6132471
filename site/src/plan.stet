// The page's state, which is the garden that's saved in the browser and what's being done to it.
import storage
import extra/undo { History }
import widgets/toasts
import ./rules/change { Change, LostCage }
import ./rules/crossings
import ./rules/garden { Garden, Id }
import ./rules/planting { Planting }
import ./rules/sample
import ./rules/sowing
import ./rules/span { Span }
import ./rules/varieties
import ./wording

live store = storage.slot("garden", sample.new_garden(), on.outside_change: follow_other_tab())
var history = History<Garden>.new(max_steps: 200)

// A change that's shown but not yet made, because a bar or a slider is still being dragged.
pub var trial: Change? = none
pub var selected_id: Id? = none

pub live saved = @store.value
pub live is_unreadable = @store.is_unreadable
pub live fault = varieties.first_fault(@saved)
pub live garden = if @trial is some(trial) { trial.applied_to(@saved) } else { @saved }
pub live all_crossings = crossings.find(@garden)
pub live safe_spans = if @selected_id is some(id) { sowing.safe_spans(@garden, id) } else { [] }
pub live can_undo = @history.can_undo()
pub live can_redo = @history.can_redo()

pub fn select(id: Id?) { @selected_id = id }

pub fn try_out(change: Change) { @trial = change }

pub fn abandon_trial() { @trial = none }

pub fn finish_trial() { apply(@trial.take() else return) }

// Returns false, and says why, if another tab got there first.
pub fn apply(change: Change) -> ignorable Bool {
  before = copy @saved
  if not save(change.applied_to(before)) { return false }
  if before != @saved { @history.record(before) }
  for lost in change.uncovers(before) { report_lost_cage(lost) }
  true
}

// A tab that's asleep doesn't hear what others save. Whatever she asks for when it wakes is meant
// for a garden that has gone.
fn save(changed: Garden) -> ignorable Bool {
  @trial = none
  shown = copy @saved
  is_saved = @store.change(newest => {
    if newest != shown { return false }
    newest = changed
    true
  })

  if not is_saved {
    toasts.show(
      "Another tab has changed the garden, so that wasn’t done. This is the latest.",
      kind: :warning,
      duration: 8s,
    )
  }

  is_saved
}

fn report_lost_cage(lost: LostCage) {
  reason = match lost.reason {
    :busy => "another planting needs it then"
    :gone => "it’s gone"
  }

  toasts.show(
    "{lost.variety} is out of cage {wording.cage_letter(lost.cage)}, since {reason}.",
    kind: :warning,
    duration: 8s,
  )
}

pub fn undo() {
  var restored = copy @saved
  if @history.undo(edit restored) { save(restored) }
}

pub fn redo() {
  var restored = copy @saved
  if @history.redo(edit restored) { save(restored) }
}

// An undo here would erase what the other tab did.
fn follow_other_tab() {
  @trial = none
  @history.clear()
}

// Returns how long before its first day outdoors it would flower, or none if it isn't too early.
pub fn days_early(planting: Planting) -> Int? {
  if not sowing.is_too_early(@garden.season, planting) { return none }
  sowing.first_day_outdoors(@garden.season, planting.species) - planting.bloom().first
}

// Returns how long after the first frost the seed would ripen, or none if it's in time.
pub fn days_late(planting: Planting) -> Int? {
  frost = @garden.season.first_frost
  if planting.is_late(frost) { planting.ripe() - frost } else { none }
}

pub fn date(day: Int) -> Text { @garden.season.calendar.date(day) }
pub fn dates(days: Span) -> Text { @garden.season.calendar.dates(days) }
