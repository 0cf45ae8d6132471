// A change that's shown but not yet made, because a bar or the margin is still being dragged.
import ../rules/change { Change }
import ../rules/garden { Garden, Id }
import ./moves
import ./plan
import ./store

var change: Change? = none

pub live is_running = @change is not none
pub live dragged_id: Id? = if @change is some(:sow(id, _)) { id } else { none }

// Returns the garden as letting go would leave it, or none if nothing is being tried.
pub fn outcome() -> Garden? {
  tried = try @change
  tried.applied_to(if @dragged_id is some(id) { moves.start_for(id) } else { store.saved })
}

pub fn show(tried: Change) { @change = tried }

pub fn abandon() { @change = none }

pub fn finish() {
  match @change.take() {
    some(:sow(id, day)) => moves.make(id, day, :drag)
    some(other) => plan.apply(other)
    none => {}
  }
}
