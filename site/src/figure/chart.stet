// Fig. 1, in which the plantings lie along a calendar.
import ../plan
import ../rules/catalog
import ../rules/span { Span }
import ./bar { Bar }
import ./layout { Group, Row }
import ./stretch { Stretch }

live shown = layout.days_shown(plan.garden)

pub view Chart() {
  <figure class="plate">
    <figcaption><b>"Fig. 1"</b> " The season, from sowing to ripe seed"</figcaption>
    <div class="drawing">
      <Backdrop/>
      for group in layout.groups(plan.garden) key group.species.name { <Relatives group={group}/> }
    </div>
    <Legend/>
  </figure>
}

view Backdrop() {
  season = plan.garden.season

  <div class="underlay">
    for it in layout.months_in(@shown, season.calendar) key it.days.first {
      <Stretch class="month" days={it.days} within={@shown}><span>{it.month.label}</span></Stretch>
    }
    <Stretch class="frost spring" days={Span { ..@shown, last: season.last_frost }} within={@shown}>
      <span>"Last frost " <b>{plan.date(season.last_frost)}</b></span>
    </Stretch>
    <Stretch
      class="frost autumn"
      days={Span { ..@shown, first: season.first_frost + 1 }}
      within={@shown}
    >
      <span>"First frost " <b>{plan.date(season.first_frost)}</b></span>
    </Stretch>
  </div>
}

view Relatives(group: Group) {
  <section class="relatives" aria-label={group.species.name}>
    <h2>
      <i>{group.species.name}</i>
      if catalog.crop_of(group.species) is some(crop) { " " <small>{crop.includes}</small> }
    </h2>
    <div class="plantings">
      for row in group.rows { <PlantingRow row={row}/> }
    </div>
  </section>
}

view PlantingRow(row: Row) {
  <div class="planting" data-id={row.id}>
    <div class="name">
      <span class="balloon">{row.number}</span> <span>{row.planting.name}</span>
    </div>
    <div class="lane"><Bar row={row} shown={@shown}/></div>
  </div>
}

view Legend() {
  <ul class="legend" aria-label="Key">
    <li><i class="growing"></i>"Growing"</li>
    <li><i class="flowering"></i>"In flower"</li>
    <li><i class="margin"></i>"Margin"</li>
    <li><i class="ripening"></i>"Seed ripening"</li>
    <li><i class="frost"></i>"Frost"</li>
  </ul>
}
