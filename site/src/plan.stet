// The page's state, which is the garden that's saved in the browser and what's being done to it.
import storage
import extra/undo { History }
import widgets/toasts
import ./rules/change { Change, LostCage }
import ./rules/crossings
import ./rules/garden { Garden, Id }
import ./rules/keeping
import ./rules/planting { Planting }
import ./rules/sample
import ./rules/sowing
import ./rules/span { Span }
import ./rules/varieties
import ./wording

// How a garden came to be the one that's open.
type Origin = edited | started_over | brought_back

data Version { garden: Garden, origin: Origin }

live store = storage.slot("garden", sample.new_garden(), on.outside_change: follow_other_tab())
live last_garden = storage.slot<Garden?>("last_garden", none, shows_notice: false)
var history = History<Version>.new(max_steps: 200)
var origin = Origin.edited

// A change that's shown but not yet made, because a bar or a slider is still being dragged.
pub var trial: Change? = none
pub var selected_id: Id? = none

pub live saved = @store.value
pub live is_unreadable = @store.is_unreadable
pub live fault = varieties.first_fault(@saved)
pub live garden = if @trial is some(trial) { trial.applied_to(@saved) } else { @saved }
pub live all_crossings = crossings.find(@garden)
pub live safe_spans = if @selected_id is some(id) { sowing.safe_spans(@unmoved, id) } else { [] }
pub live can_undo = @history.can_undo()
pub live can_redo = @history.can_redo()
pub live has_last_garden = @last_garden.value is not none

// The garden that the selected planting's move would start from. A bar that's held in another's
// turn is drawn without its cage, but hasn't lost it yet.
live unmoved = if @trial is some(:sow(id, _)) and @selected_id == id { @saved } else { @garden }

pub fn select(id: Id?) { @selected_id = id }

pub fn try_out(change: Change) { @trial = change }

pub fn abandon_trial() { @trial = none }

pub fn finish_trial() { apply(@trial.take() else return) }

// Returns false, and says why, if another tab got there first.
pub fn apply(change: Change) -> ignorable Bool {
  before = copy @saved
  made_by = origin_of(change)
  if not save(change.applied_to(before), is_replacement: made_by != :edited) { return false }
  if before != @saved {
    @history.record(Version { garden: before, origin: @origin })
    @origin = made_by
  }

  for lost in change.uncovers(before) { report_lost_cage(lost) }
  true
}

fn origin_of(change: Change) -> Origin {
  :start_over(replacement) = change else return :edited
  if @last_garden.value == replacement { :brought_back } else { :started_over }
}

// This reads it afresh, since another may have been kept while this tab was asleep.
pub fn read_last_garden() -> Garden? {
  @last_garden.read_again()
  @last_garden.value
}

// A tab that's asleep doesn't hear what others save. Whatever she asks for when it wakes is meant
// for a garden that has gone.
fn save(changed: Garden, is_replacement: Bool) -> ignorable Bool {
  @trial = none
  shown = copy @saved
  is_saved = @store.change(newest => {
    if newest != shown { return false }
    newest = changed
    true
  })

  if not is_saved {
    toasts.show(
      "Another tab has changed the garden, so that wasn’t done. This is the latest.",
      kind: :warning,
      duration: 8s,
    )
  } else if is_replacement and keeping.is_kept(shown, changed) {
    keep(shown)
  }

  is_saved
}

fn keep(take replaced: Garden) {
  // If the new garden wasn't stored, the one that's kept may be the only copy of it.
  if not @store.has_failed { @last_garden.set(replaced) }
  if @store.has_failed or @last_garden.has_failed {
    toasts.show(
      "This browser couldn’t keep the last garden. If you want it, take that step back before you leave, and save it to a file.",
      kind: :error,
      duration: 0s,
    )
  }
}

fn report_lost_cage(lost: LostCage) {
  reason = match lost.reason {
    :busy => "another planting needs it then"
    :gone => "it’s gone"
  }

  toasts.show(
    "{lost.variety} is out of cage {wording.cage_letter(lost.cage)}, since {reason}.",
    kind: :warning,
    duration: 8s,
  )
}

// A garden that was brought back is kept again, or undoing that would lose it.
pub fn undo() {
  var restored = Version { garden: @saved, origin: @origin }
  if not @history.undo(edit restored) { return }
  save(restored.garden, is_replacement: @origin == :brought_back)
  @origin = restored.origin
}

pub fn redo() {
  var restored = Version { garden: @saved, origin: @origin }
  if not @history.redo(edit restored) { return }
  save(restored.garden, is_replacement: restored.origin != :edited)
  @origin = restored.origin
}

// An undo here would erase what the other tab did.
fn follow_other_tab() {
  @trial = none
  @history.clear()
  @last_garden.read_again()
}

// Returns how long before its first day outdoors it would flower, or none if it isn't too early.
pub fn days_early(planting: Planting) -> Int? {
  if not sowing.is_too_early(@garden.season, planting) { return none }
  sowing.first_day_outdoors(@garden.season, planting.species) - planting.bloom().first
}

// Returns how long after the first frost the seed would ripen, or none if it's in time.
pub fn days_late(planting: Planting) -> Int? {
  frost = @garden.season.first_frost
  if planting.is_late(frost) { planting.ripe() - frost } else { none }
}

pub fn date(day: Int) -> Text { @garden.season.calendar.date(day) }
pub fn dates(days: Span) -> Text { @garden.season.calendar.dates(days) }
