// The variety that's selected, and the dates that are shaded for it.
import ../rules/garden { Id }
import ../rules/sowing
import ./moves
import ./plan
import ./trial

pub var id: Id? = none

// While its own bar is dragged, its safe dates go by where the move starts, since a cage that's
// lost on the way isn't lost yet. They follow any other trial, such as that of a margin.
live follows_trial = trial.is_running and trial.dragged_id != @id
live basis = if @id is some(id) and not @follows_trial { moves.start_for(id) } else { plan.garden }

pub live safe_spans = if @id is some(id) { sowing.safe_spans(@basis, id) } else { [] }

pub fn set(selected: Id?) {
  // The detour's notice stays, since it's still true, and its button still works.
  if selected != @id { moves.end_detour() }
  @id = selected
}
