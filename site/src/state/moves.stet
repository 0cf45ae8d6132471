// Moving a sowing by hand, and the detour that this may take.
//
// Fig. 2 takes a date in two parts, and saves each at once. So on her way from Jun 1 to May 25 she
// passes through May 1, which may cost the planting its cage. Such a step is a detour. The
// planting's next move starts from before it, and takes its place in Undo. The detour is over once
// anything else is saved or selected, and the cage is then lost for good.
import ../rules/calendar { Day }
import ../rules/change { Change }
import ../rules/garden { Garden, Id }
import ./cage_notices
import ./history
import ./plan
import ./store

pub type Means = date_field | arrow_key | drag

// `start` is the garden from before the detour, which is always the last step in the history.
data Detour { planting: Id, start: Garden }

var detour: Detour? = none

// Returns the garden that this planting's next move starts from.
pub fn start_for(id: Id) -> Garden {
  if @detour is some(detour) and detour.planting == id { detour.start } else { store.saved }
}

pub fn make(id: Id, day: Day, means: Means) {
  change = Change.sow(id, day)
  is_on_detour = @detour?.planting == id

  // Only a date field begins a detour, but any move carries one on.
  if means != :date_field and not is_on_detour {
    plan.apply(change)
    return
  }

  start = start_for(id)
  if not history.make(change, replaces_last_step: is_on_detour) { return }
  for lost in change.uncovers(start) {
    @detour = Detour { planting: id, start }
    cage_notices.show_with_undo(lost)
  }
}

pub fn end_detour() { @detour = none }
