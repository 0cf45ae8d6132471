// The notices that say that a planting has lost its cage.
import widgets/toasts
import ../rules/change { LostCage }
import ../wording
import ./history

pub fn show(lost: LostCage) { toasts.show(describe(lost), kind: :warning, duration: 8s) }

// Stopping this action takes the notice away, which can't be done to one that has no button.
pub action show_with_undo(lost: LostCage) {
  restart if running

  if await toasts.show_with_button(describe(lost), "Move it back", kind: :warning, duration: 8s) {
    history.undo()
  }
}

pub fn withdraw() { show_with_undo.stop() }

fn describe(lost: LostCage) -> Text {
  reason = match lost.reason {
    :busy => "another planting needs it then"
    :gone => "it’s gone"
  }

  "{lost.variety} is out of cage {wording.cage_letter(lost.cage)}, since {reason}."
}
