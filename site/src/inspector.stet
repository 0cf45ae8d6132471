// Fig. 2, which has the details of the variety that's selected, and its controls.
import icons { Icon }
import locale
import widgets/toasts
import ./day_field { DayField }
import ./figure/life_cycle { LifeCycle }
import ./frost_tags { EarlyTag, LateTag }
import ./rules/frost
import ./rules/garden { Id }
import ./rules/planting { Cage, Isolation, Planting }
import ./state/moves
import ./state/plan
import ./state/selection
import ./state/trial
import ./variety_form
import ./wording

pub view Inspector(id: Id, planting: Planting) {
  <section
    class="plate inspector screen-only"
    class.is-aside={trial.dragged_id is not none}
    aria-label="Selected variety"
  >
    <header>
      <b>"Fig. 2"</b>
      <h2>{planting.name}</h2>
      <button class="icon ghost small" aria-label="Close" on.click={selection.set(none)}>
        <Icon name={icons.x}/>
      </button>
    </header>
    <div class="details">
      <div class="wide-only"><LifeCycle planting={planting}/></div>
      <SafeDates planting={planting}/>
      <div class="sowing">
        <DayField
          label="Sow on"
          day={planting.sown}
          is_fixed={planting.is_already_sown}
          on.choose={moves.make(id, value, :date_field)}
        />
        // Its row and the list of warnings may both be out of sight.
        <div class="tags"><EarlyTag planting={planting}/><LateTag planting={planting}/></div>
        <div class="choices">
          <button class="small" on.click={variety_form.edit_variety(id, planting)}>"Edit"</button>
          <button class="small" on.click={remove(id, planting)}>"Remove"</button>
        </div>
      </div>
      <label class="mark">
        <input
          type="checkbox"
          checked={planting.is_already_sown}
          on.change={plan.apply(:mark(id, checked))}
        />
        "Already sown"
      </label>
      <IsolationField id={id} planting={planting}/>
    </div>
  </section>
}

fn remove(id: Id, planting: Planting) {
  if plan.apply(:remove(id)) { toasts.show("Removed {planting.name}. Undo brings it back.") }
}

view SafeDates(planting: Planting) {
  outdoors = frost.first_day_outdoors(plan.garden.season, planting.species)

  <p class="safe-dates shaded">
    if planting.is_already_sown {
      "It’s already sown, so it can’t be moved, and has no dates shaded."
    } else if planting.isolation == :picked {
      "It’s picked before it blooms, so it can’t cross, and it leaves no seed."
    } else if selection.safe_spans.first() is some(earliest) {
      "Safe to sow "
      for index, span in selection.safe_spans key index {
        if index > 0 { " or " }
        <b>{plan.dates(span)}</b>
      }
      "."
      if earliest.first < outdoors { " Before {plan.date(outdoors)}, start it under cover." }
    } else {
      "No sowing date both avoids crossing and ripens its seed before frost, "
      "without flowering too early."
    }
  </p>
}

view IsolationField(id: Id, planting: Planting) {
  <div class="field" role="group" aria-label="Isolation">
    <span>"Isolation"</span>
    <div class="choices">
      <IsolationButton id={id} planting={planting} isolation={:open} label="In the open"/>
      for cage in 0..plan.garden.cage_count {
        <IsolationButton
          id={id}
          planting={planting}
          isolation={:caged(cage)}
          label="In cage {wording.cage_letter(cage)}"
        />
      }
      <IsolationButton
        id={id}
        planting={planting}
        isolation={:picked}
        label="Picked before it blooms"
      />
    </div>
    for cage in 0..plan.garden.cage_count {
      <BusyCage id={id} planting={planting} cage={cage}/>
    }
  </div>
}

view IsolationButton(id: Id, planting: Planting, isolation: Isolation, label: Str) {
  <button
    class="small"
    aria-pressed={planting.isolation == isolation}
    disabled={not plan.garden.has_room(id, Planting { ..planting, isolation })}
    on.click={plan.apply(:isolate(id, isolation))}
  >
    {label}
  </button>
}

view BusyCage(id: Id, planting: Planting, cage: Cage) {
  rivals = plan.garden.rivals(id, Planting { ..planting, isolation: :caged(cage) })

  if not rivals.is_empty() {
    <small class="busy">
      "Cage {wording.cage_letter(cage)} is over {locale.list(rivals)} then."
    </small>
  }
}
