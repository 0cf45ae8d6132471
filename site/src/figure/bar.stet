// One planting's bar, from its sowing through flowering to ripe seed. It slides along its lane.
import icons { Icon }
import ../rules/calendar { Day }
import ../rules/planting { Planting }
import ../rules/span { Span }
import ../state/moves
import ../state/plan
import ../state/selection
import ../state/trial
import ../wording
import ./layout { Row }
import ./stretch { Stretch }

// A press that has never been this many pixels to one side is only a click.
const least_drag = 5.0

// Where a bar was taken hold of.
data Grip { pointer: Int, x: F64, sown: Day, pixels_per_day: F64, is_drag: Bool = false }

pub view Bar(row: Row, shown: Span) {
  var grip: Grip? = none

  // Escape, an undo or a finger on another bar ends the trial, and so ends this drag.
  live is_held = @grip is not none and trial.dragged_id == row.id
  live life = row.planting.life(plan.garden.margin)

  fn take_hold(event: PointerEvent) {
    if event.button != 0 or @is_held or row.planting.is_already_sown { return }
    pixels_per_day = event.width / F64(@life.length())
    @grip = Grip { pointer: event.id, x: event.client_x, sown: row.planting.sown, pixels_per_day }
    trial.show(:sow(row.id, row.planting.sown))

    // A finger may only be scrolling, and a sheet that opened under it now would get its tap.
    if not event.touch { selection.set(row.id) }
  }

  fn slide(event: PointerEvent) {
    held = @grip else return
    if not @is_held or event.id != held.pointer { return }
    pixels = event.client_x - held.x
    if not held.is_drag and pixels.abs() < least_drag { return }
    @grip = Grip { ..held, is_drag: true }
    day = F64(held.sown) + pixels / held.pixels_per_day
    day_in_sight = day.round().to_int_clamped(shown.first, shown.last)
    if day_in_sight != held.sown { selection.set(row.id) }
    trial.show(:sow(row.id, calendar.nearest_day(day_in_sight)))
  }

  fn let_go(event: PointerEvent, is_kept: Bool) {
    if @grip?.pointer != event.id { return }
    if @is_held {
      if is_kept { trial.finish() } else { trial.abandon() }
    }

    @grip = none
  }

  fn nudge(event: KeyEvent) {
    step = days_for_key(event) else return
    event.prevent_default()
    selection.set(row.id)
    moves.make(row.id, calendar.nearest_day(row.planting.sown + step), :arrow_key)
  }

  planting = row.planting
  percent_per_day = 100.0 / F64(@life.length())

  <Stretch
    class="bar"
    class.is-held={@is_held}
    days={@life}
    within={shown}
    role="slider"
    tabindex="0"
    aria-label="Sowing date of {planting.name}"
    aria-readonly={planting.is_already_sown}
    aria-valuemin="0"
    aria-valuemax={calendar.days_in_year - 1}
    aria-valuenow={planting.sown}
    aria-valuetext={plan.date(planting.sown)}
    on.pointerdown={take_hold(event)}
    on.pointermove={slide(event)}
    on.pointerup={let_go(event, true)}
    on.pointercancel={let_go(event, false)}
    on.click={selection.set(row.id)}
    on.keydown={nudge(event)}
  >
    <span class="start" style.width="{F64(@life.first - shown.first) * percent_per_day}%">
      <Icon name={icons.sprout}/>
      <span>{plan.date(@life.first)}</span>
    </span>
    <Stages planting={planting}/>
    if shown.has(@life.last) {
      <span class="finish" style.width="{F64(shown.last - @life.last) * percent_per_day}%">
        <Icon name={if planting.isolation == :picked { icons.scissors } else { icons.bean }}/>
        <span>{plan.date(@life.last)}</span>
      </span>
    }
  </Stretch>
}

fn days_for_key(event: KeyEvent) -> Int? {
  if event.ctrl or event.alt or event.meta { return none }
  step = if event.shift { 7 } else { 1 }
  match event.key {
    "ArrowLeft" => -step
    "ArrowRight" => step
    else => none
  }
}

view Stages(planting: Planting) {
  (life, bloom) = (planting.life(plan.garden.margin), planting.bloom())

  if planting.isolation == :picked {
    <Stretch class="growing" days={life} within={life}/>
  } else {
    <Stretch class="margin" days={planting.window(plan.garden.margin)} within={life}/>
    <Stretch class="growing" days={Span { ..life, last: bloom.first - 1 }} within={life}/>
    <Stretch class="ripening" days={Span { ..life, first: bloom.last + 1 }} within={life}/>
    <Stretch class="flowering" days={bloom} within={life}/>
  }
  if planting.isolation is :caged(cage) {
    <Stretch class="mesh cage" days={planting.window(plan.garden.margin)} within={life}>
      <b>{wording.cage_letter(cage)}</b>
    </Stretch>
  }
}
