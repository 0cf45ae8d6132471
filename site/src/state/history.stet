// The steps that Undo and Redo go through. The garden is saved only by making, undoing or redoing
// one.
import extra/undo { History }
import ../rules/change { Change }
import ../rules/garden { Garden }
import ./last_garden
import ./plan
import ./store

// How a garden came to be the one that's open.
type Origin = edited | started_over | brought_back

data Version { garden: Garden, origin: Origin }

var steps = History<Version>.new(max_steps: 200)
var origin = Origin.edited

pub live can_undo = @steps.can_undo()
pub live can_redo = @steps.can_redo()

// Returns false if another tab got there first. A change that replaces the last step is made to
// the garden from before that step, so that the step leaves no trace, even in Undo.
pub fn make(change: Change, replaces_last_step: Bool = false) -> Bool {
  var before = current()
  if replaces_last_step { @steps.undo(edit before) }
  after = Version { garden: change.applied_to(before.garden), origin: origin_of(change) }
  if not save(after, is_replacement: after.origin != :edited) { return false }

  // A change that makes no difference isn't a step.
  if before.garden == store.saved { @origin = before.origin } else { @steps.record(before) }
  true
}

pub fn undo() {
  var earlier = current()

  // A garden that was brought back is kept again, or undoing that would lose it.
  if @steps.undo(edit earlier) { save(earlier, is_replacement: @origin == :brought_back) }
}

pub fn redo() {
  var later = current()
  if @steps.redo(edit later) { save(later, is_replacement: later.origin != :edited) }
}

pub fn clear() { @steps.clear() }

fn current() -> Version { Version { garden: store.saved, origin: @origin } }

fn origin_of(change: Change) -> Origin {
  :start_over(replacement) = change else return :edited
  if last_garden.stored == replacement { :brought_back } else { :started_over }
}

fn save(version: Version, is_replacement: Bool) -> ignorable Bool {
  plan.drop_unfinished()
  if not store.save(version.garden, is_replacement) { return false }
  @origin = version.origin
  true
}
