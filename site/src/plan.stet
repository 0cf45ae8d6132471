// The page's state, which is the garden that's saved in the browser and what's being done to it.
import storage
import extra/undo { History }
import widgets/toasts
import ./rules/calendar { Day }
import ./rules/change { Change, LostCage }
import ./rules/crossings
import ./rules/garden { Garden, Id }
import ./rules/keeping
import ./rules/planting { Planting }
import ./rules/sample
import ./rules/sowing
import ./rules/span { Span }
import ./rules/varieties
import ./wording

// How a garden came to be the one that's open.
type Origin = edited | started_over | brought_back

data Version { garden: Garden, origin: Origin }

live store = storage.slot("garden", sample.new_garden(), on.outside_change: follow_other_tab())
live last_garden = storage.slot<Garden?>("last_garden", none, shows_notice: false)
var history = History<Version>.new(max_steps: 200)
var origin = Origin.edited

// A change that's shown but not yet made, because a bar or a slider is still being dragged.
pub var trial: Change? = none
pub var selected_id: Id? = none

// Fig. 2 takes a date in two parts, so she may only be passing through one that has cost the
// selected planting its cage. This is the garden before that step. The planting's next move starts
// from here and replaces the step, unless she changes or selects something else first.
var before_detour: Garden? = none

pub live saved = @store.value
pub live is_unreadable = @store.is_unreadable
pub live fault = varieties.first_fault(@saved)

pub live garden = if @trial is some(trial) {
  trial.applied_to(if @is_dragging { @unmoved } else { @saved })
} else {
  @saved
}

pub live all_crossings = crossings.find(@garden)
pub live can_undo = @history.can_undo()
pub live can_redo = @history.can_redo()
pub live has_last_garden = @last_garden.value is not none

live is_dragging = @trial is some(:sow(id, _)) and @selected_id == id
live unmoved = @before_detour else @saved

// Safe dates go by where the move starts, since a cage that's lost on the way isn't lost yet.
live shaded = if @trial is none or @is_dragging { @unmoved } else { @garden }
pub live safe_spans = if @selected_id is some(id) { sowing.safe_spans(@shaded, id) } else { [] }

pub fn select(id: Id?) {
  if id != @selected_id { @before_detour = none }
  @selected_id = id
}

pub fn try_out(change: Change) { @trial = change }

pub fn abandon_trial() { @trial = none }

pub fn finish_trial() {
  is_on_detour = @is_dragging and @before_detour is not none
  apply(@trial.take() else return, may_be_passing: is_on_detour)
}

pub fn nudge(id: Id, day: Day) {
  select(id)
  apply(:sow(id, day), may_be_passing: @before_detour is not none)
}

// Returns false, and says why, if another tab got there first. Only a move of the selected planting
// may be passing.
pub fn apply(change: Change, may_be_passing: Bool = false) -> ignorable Bool {
  var before = Version { garden: @saved, origin: @origin }
  if may_be_passing and @before_detour is not none { @history.undo(edit before) }
  made_by = origin_of(change)
  if not save(change.applied_to(before.garden), is_replacement: made_by != :edited) { return false }
  if before.garden == @saved {
    @origin = before.origin
  } else {
    @history.record(before)
    @origin = made_by
  }

  for lost in change.uncovers(before.garden) {
    if may_be_passing {
      @before_detour = before.garden
      report_detour(lost)
    } else {
      toasts.show(describe(lost), kind: :warning, duration: 8s)
    }
  }

  true
}

fn origin_of(change: Change) -> Origin {
  :start_over(replacement) = change else return :edited
  if @last_garden.value == replacement { :brought_back } else { :started_over }
}

// This reads it afresh, since another may have been kept while this tab was asleep.
pub fn read_last_garden() -> Garden? {
  @last_garden.read_again()
  @last_garden.value
}

// A tab that's asleep doesn't hear what others save. Whatever she asks for when it wakes is meant
// for a garden that has gone.
fn save(changed: Garden, is_replacement: Bool) -> ignorable Bool {
  @trial = none
  end_detour()
  shown = copy @saved
  is_saved = @store.change(newest => {
    if newest != shown { return false }
    newest = changed
    true
  })

  if not is_saved {
    toasts.show(
      "Another tab has changed the garden, so that wasn’t done. This is the latest.",
      kind: :warning,
      duration: 8s,
    )
  } else if is_replacement and keeping.is_kept(shown, changed) {
    keep(shown)
  }

  is_saved
}

fn keep(take replaced: Garden) {
  // If the new garden wasn't stored, the one that's kept may be the only copy of it.
  if not @store.has_failed { @last_garden.set(replaced) }
  if @store.has_failed or @last_garden.has_failed {
    toasts.show(
      "This browser couldn’t keep the last garden. If you want it, take that step back before you leave, and save it to a file.",
      kind: :error,
      duration: 0s,
    )
  }
}

fn describe(lost: LostCage) -> Text {
  reason = match lost.reason {
    :busy => "another planting needs it then"
    :gone => "it’s gone"
  }

  "{lost.variety} is out of cage {wording.cage_letter(lost.cage)}, since {reason}."
}

// This notice goes when the action is stopped, since the next move may make it untrue.
action report_detour(lost: LostCage) {
  restart if running

  if await toasts.show_with_button(describe(lost), "Move it back", kind: :warning, duration: 8s) {
    undo()
  }
}

fn end_detour() {
  @before_detour = none
  report_detour.stop()
}

// A garden that was brought back is kept again, or undoing that would lose it.
pub fn undo() {
  var restored = Version { garden: @saved, origin: @origin }
  if not @history.undo(edit restored) { return }
  save(restored.garden, is_replacement: @origin == :brought_back)
  @origin = restored.origin
}

pub fn redo() {
  var restored = Version { garden: @saved, origin: @origin }
  if not @history.redo(edit restored) { return }
  save(restored.garden, is_replacement: restored.origin != :edited)
  @origin = restored.origin
}

// An undo here would erase what the other tab did.
fn follow_other_tab() {
  @trial = none
  end_detour()
  @history.clear()
  @last_garden.read_again()
}

// Returns how long before its first day outdoors it would flower, or none if it isn't too early.
pub fn days_early(planting: Planting) -> Int? {
  if not sowing.is_too_early(@garden.season, planting) { return none }
  sowing.first_day_outdoors(@garden.season, planting.species) - planting.bloom().first
}

// Returns how long after the first frost the seed would ripen, or none if it's in time.
pub fn days_late(planting: Planting) -> Int? {
  frost = @garden.season.first_frost
  if planting.is_late(frost) { planting.ripe() - frost } else { none }
}

pub fn date(day: Int) -> Text { @garden.season.calendar.date(day) }
pub fn dates(days: Span) -> Text { @garden.season.calendar.dates(days) }
