// The one garden that's kept when another takes its place.
import storage
import ../rules/garden { Garden }

live slot = storage.slot<Garden?>("last_garden", none, shows_notice: false)

pub live stored = @slot.value

// Returns false if the browser couldn't store it.
pub fn keep(take garden: Garden) -> Bool {
  @slot.set(garden)
  not @slot.has_failed
}

// Another may have been kept while this tab was asleep.
pub fn read_again() { @slot.read_again() }
