// The garden that's saved in this browser, which all of its tabs share.
import storage
import widgets/toasts
import ../rules/garden { Garden }
import ../rules/keeping
import ../rules/sample
import ./last_garden
import ./plan

live slot = storage.slot("garden", sample.new_garden(), on.outside_change: plan.follow_other_tab())

pub live saved = @slot.value
pub live is_unreadable = @slot.is_unreadable

// Returns false, and says why, if another tab got there first. A tab that's asleep doesn't hear
// what others save, so whatever she asks for when it wakes is meant for a garden that has gone.
pub fn save(changed: Garden, is_replacement: Bool) -> Bool {
  shown = copy @saved
  is_saved = @slot.change(newest => {
    if newest != shown { return false }
    newest = changed
    true
  })

  if not is_saved {
    toasts.show(
      "Another tab has changed the garden, so that wasn’t done. This is the latest.",
      kind: :warning,
      duration: 8s,
    )
  } else if is_replacement and keeping.is_kept(shown, changed) {
    keep(shown)
  }

  is_saved
}

fn keep(take replaced: Garden) {
  // If the new garden wasn't stored, the one that's kept may be the only copy of it.
  if @slot.has_failed or not last_garden.keep(replaced) {
    toasts.show(
      "This browser couldn’t keep the last garden. If you want it, take that step back before you leave, and save it to a file.",
      kind: :error,
      duration: 0s,
    )
  }
}
