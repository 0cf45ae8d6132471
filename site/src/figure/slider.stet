// The gesture by which a bar slides along its lane, with a mouse, a finger or the arrow keys.
import ../rules/calendar { Day }
import ../rules/span { Span }
import ../state/moves
import ../state/plan
import ../state/selection
import ../state/trial
import ./layout { Row }
import ./stretch { Stretch }

// A press that has never been this many pixels to one side is only a click.
const least_drag = 5.0

// Where a bar was taken hold of.
data Grip { pointer: Int, x: F64, sown: Day, pixels_per_day: F64, is_drag: Bool = false }

// It covers the days of `life`, in a lane that stands for `shown`.
pub view Slider(row: Row, life: Span, shown: Span, children: view(), ...div) {
  var grip: Grip? = none

  // Escape, an undo or a finger on another bar ends the trial, and so ends this drag.
  live is_held = @grip is not none and trial.dragged_id == row.id

  fn take_hold(event: PointerEvent) {
    if event.button != 0 or @is_held or row.planting.is_already_sown { return }
    pixels_per_day = event.width / F64(life.length())
    @grip = Grip { pointer: event.id, x: event.client_x, sown: row.planting.sown, pixels_per_day }
    trial.show(:sow(row.id, row.planting.sown))

    // A finger may only be scrolling, and a sheet that opened under it now would get its tap.
    if not event.touch { selection.set(row.id) }
  }

  fn slide(event: PointerEvent) {
    held = @grip else return
    if not @is_held or event.id != held.pointer { return }
    pixels = event.client_x - held.x
    if not held.is_drag and pixels.abs() < least_drag { return }
    @grip = Grip { ..held, is_drag: true }
    day = F64(held.sown) + pixels / held.pixels_per_day
    day_in_sight = day.round().to_int_clamped(shown.first, shown.last)
    if day_in_sight != held.sown { selection.set(row.id) }
    trial.show(:sow(row.id, calendar.nearest_day(day_in_sight)))
  }

  fn let_go(event: PointerEvent, is_kept: Bool) {
    if @grip?.pointer != event.id { return }
    if @is_held {
      if is_kept { trial.finish() } else { trial.abandon() }
    }

    @grip = none
  }

  fn step_by_key(event: KeyEvent) {
    step = days_for_key(event) else return
    event.prevent_default()
    selection.set(row.id)
    moves.make(row.id, calendar.nearest_day(row.planting.sown + step), :arrow_key)
  }

  <Stretch
    class="slider"
    class.is-held={@is_held}
    days={life}
    within={shown}
    role="slider"
    tabindex="0"
    aria-label="Sowing date of {row.planting.name}"
    aria-readonly={row.planting.is_already_sown}
    aria-valuemin="0"
    aria-valuemax={calendar.days_in_year - 1}
    aria-valuenow={row.planting.sown}
    aria-valuetext={plan.date(row.planting.sown)}
    on.pointerdown={take_hold(event)}
    on.pointermove={slide(event)}
    on.pointerup={let_go(event, true)}
    on.pointercancel={let_go(event, false)}
    on.click={selection.set(row.id)}
    on.keydown={step_by_key(event)}
    ...
  >
    children()
  </Stretch>
}

fn days_for_key(event: KeyEvent) -> Int? {
  if event.ctrl or event.alt or event.meta { return none }
  step = if event.shift { 7 } else { 1 }
  match event.key {
    "ArrowLeft" => -step
    "ArrowRight" => step
    else => none
  }
}
