// Fig. 1, in which the plantings lie along a calendar.
import icons { Icon }
import ../frost_tags { EarlyTag, LateTag }
import ../rules/calendar { Calendar }
import ../rules/planting { Cage, Margin }
import ../rules/span { Span }
import ../state/plan
import ../state/selection
import ../state/store
import ../state/trial
import ../wording
import ./bar { Bar }
import ./hatching
import ./layout { Group, Row }
import ./paper_bands { PaperBands, RowPart }
import ./stretch { Stretch }

// The scale follows the saved garden, so that it holds still under a bar that's being dragged.
live shown = layout.days_shown(store.saved)
live groups = layout.groups(plan.garden)

pub view Chart() {
  <figure class="plate">
    <figcaption>
      <b>"Fig. 1"</b> " The season, from sowing to ripe seed "
      <small class="screen-only">"Select a bar, then slide its start into the green."</small>
    </figcaption>
    <div class="drawing">
      <Backdrop/>
      for group in @groups key group.species.name { <Relatives group={group}/> }
      if plan.garden.plantings.is_empty() {
        <p class="bare">"The beds are bare. Add a variety to begin."</p>
      }
      if plan.garden.cage_count > 0 { <CageRota/> }
    </div>
    <Legend/>
  </figure>
}

view Backdrop() {
  season = plan.garden.season

  <div class="underlay">
    for it in layout.months_in(@shown, season.calendar) key it.days.first {
      <Stretch class="month" days={it.days} within={@shown}><span>{it.month.label}</span></Stretch>
    }
    <Stretch class="frost spring" days={Span { ..@shown, last: season.last_frost }} within={@shown}>
      <span>"Last frost " <b>{plan.date(season.last_frost)}</b></span>
    </Stretch>
    <Stretch
      class="frost autumn"
      days={Span { ..@shown, first: season.first_frost + 1 }}
      within={@shown}
    >
      <span>"First frost " <b>{plan.date(season.first_frost)}</b></span>
    </Stretch>
  </div>
}

view Relatives(group: Group) {
  on_paper = paper_bands.row_parts(group.rows, plan.all_crossings)

  <section class="relatives" aria-label={group.species.name}>
    <h2><i>{group.species.name}</i></h2>
    <div class="plantings">
      <hatching.Bands rows={group.rows} shown={@shown}/>
      for line, row in group.rows {
        <PlantingRow row={row} on_paper={on_paper[line]}/>
      }
    </div>
  </section>
}

view PlantingRow(row: Row, on_paper: RowPart) {
  is_selected = selection.id == row.id

  // In a narrow window, Fig. 2 opens as a sheet over the figure. A bar that's held has to stay
  // under the pointer, so this waits until it's let go.
  task stay_in_sight {
    run while selection.id == row.id

    while trial.is_running { await sleep(50ms) }
    if Window.matches_media("(width < 60rem)") { Window.scroll_into_view("row-{row.id}") }
  }

  <div
    id="row-{row.id}"
    class="planting"
    class.is-selected={is_selected}
    class.is-already-sown={row.planting.is_already_sown}
    data-id={row.id}
  >
    <button
      class="plain name"
      aria-label="Select {row.planting.name}"
      aria-pressed={is_selected}
      on.click={selection.set(if is_selected { none } else { row.id })}
    >
      <span class="balloon">{row.number}</span>
      <span class="title">
        <span>{row.planting.name}</span>
        if row.planting.is_already_sown {
          <small class="sown"><Icon name={icons.lock}/>"Already sown"</small>
        }
      </span>
    </button>
    <div class="lane">
      <PaperBands part={on_paper} shown={@shown}/>
      if is_selected { <Shading/> }
      <Bar row={row} shown={@shown}/>
      <hatching.Exposure id={row.id} shown={@shown}/>
      <div class="early-tag"><EarlyTag planting={row.planting}/></div>
      <div class="late-tag"><LateTag planting={row.planting}/></div>
    </div>
  </div>
}

view Shading() {
  for span in selection.safe_spans key span.first {
    days = span.shared_with(@shown) else continue
    <Stretch class="shaded safe" days={days} within={@shown}/>
  }
}

view CageRota() {
  <section class="rota" aria-label="Cage rota">
    <h2>"Isolation cages"</h2>
    for cage in 0..plan.garden.cage_count { <CageRow cage={cage}/> }
  </section>
}

view CageRow(cage: Cage) {
  margin = plan.garden.margin
  covered = @groups
    .flat_map(group => group.rows.filter(row => row.planting.isolation == :caged(cage)))
    .sorted_by(row => row.planting.bloom().first)

  <div class="cage-row" data-cage={cage}>
    <div class="name"><Icon name={icons.grid_3x3}/>"Cage {wording.cage_letter(cage)}"</div>
    <div class="lane">
      for row in covered {
        <Stretch class="mesh turn" days={row.planting.window(margin)} within={@shown}>
          <span class="balloon">{row.number}</span>
        </Stretch>
      }
      if covered.is_empty() { <i>"Free all season"</i> }
    </div>
    // A turn is too narrow for its name, so it has its row's number, and this is the key.
    if not covered.is_empty() {
      <ul class="turns">
        for row in covered {
          <TurnLabel row={row} margin={margin} year={plan.garden.season.calendar}/>
        }
      </ul>
    }
  </div>
}

view TurnLabel(row: Row, margin: Margin, year: Calendar) {
  <li>
    <span class="balloon">{row.number}</span>
    <span><b>{row.planting.name}</b> ", {year.dates(row.planting.window(margin))}"</span>
  </li>
}

view Legend() {
  <ul class="legend" aria-label="Key">
    <li><i class="growing"></i>"Growing"</li>
    <li><i class="flowering"></i>"In flower"</li>
    <li><i class="margin"></i>"Margin of {wording.days(plan.garden.margin)}"</li>
    <li><i class="ripening"></i>"Seed ripening"</li>
    <li><i class="hatched"></i>"Could cross"</li>
    <li><i class="mesh"></i>"Caged"</li>
    <li><i class="shaded"></i>"Safe to sow"</li>
    <li><i class="frost"></i>"Frost"</li>
  </ul>
}
