// The controls for what the whole garden shares.
import widgets/toasts
import ./day_field { DayField }
import ./rules/calendar { Calendar, Day }
import ./rules/garden { Season }
import ./rules/planting { max_cages, max_margin }
import ./state/plan
import ./state/store
import ./state/trial
import ./wording

pub view Settings() {
  season = plan.garden.season

  <section class="settings screen-only" aria-label="Garden settings">
    <MarginSlider/>
    <label class="field">
      <span>"Cages"</span>
      <select value={plan.garden.cage_count} on.change={plan.apply(:set_cage_count(value))}>
        for count in 0..=max_cages { <option value="{count}">{count}</option> }
      </select>
    </label>
    <DayField
      label="Last spring frost"
      day={season.last_frost}
      on.choose={set_frosts(value, season.first_frost)}
    />
    <DayField
      label="First autumn frost"
      day={season.first_frost}
      on.choose={set_frosts(season.last_frost, value)}
    />
    <label class="field">
      <span>"Hemisphere"</span>
      <select
        value={season.calendar}
        on.change={plan.apply(:set_season(Season { ..season, calendar: value }))}
      >
        for choice in Calendar.all { <option value={choice.name}>{choice.label}</option> }
      </select>
    </label>
  </section>
}

// The margin is only tried out until the slider is let go, so sweeping it costs no cages.
view MarginSlider() {
  <div class="field">
    <label for="margin">"Flowering margin"</label>
    <div class="slider">
      <input
        id="margin"
        type="range"
        min="0"
        max={max_margin}
        value={plan.garden.margin}
        on.input={trial.show(:set_margin(value))}
        on.change={trial.finish()}
        on.pointerup={trial.finish()}
        on.pointercancel={trial.abandon()}
      />
      <output><b>{wording.days(plan.garden.margin)}</b> " early or lingering"</output>
    </div>
  </div>
}

fn set_frosts(last_frost: Day, first_frost: Day) {
  if last_frost < first_frost {
    plan.apply(:set_season(Season { ..store.saved.season, last_frost, first_frost }))
  } else {
    toasts.show(
      "The spring frost has to come before the autumn one. If your summer spans New Year, change the hemisphere first.",
      kind: :warning,
      duration: 8s,
    )
  }
}
