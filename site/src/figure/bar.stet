// The drawing of one planting's bar, from its sowing through flowering to ripe seed.
import icons { Drawing, Icon }
import ../rules/planting { Planting }
import ../rules/span { Span }
import ../state/plan
import ../wording
import ./layout { Row }
import ./slider { Slider }
import ./stretch { Stretch }

pub view Bar(row: Row, shown: Span) {
  live life = row.planting.life(plan.garden.margin)

  <Slider class="bar" row={row} life={@life} shown={shown}>
    <DateLabel
      class="start"
      icon={icons.sprout}
      day={@life.first}
      room={stretch.percent(@life.first - shown.first, @life)}
    />
    <Stages planting={row.planting}/>
    if shown.has(@life.last) {
      <DateLabel
        class="finish"
        icon={if row.planting.isolation == :picked { icons.scissors } else { icons.bean }}
        day={@life.last}
        room={stretch.percent(shown.last - @life.last, @life)}
      />
    }
  </Slider>
}

// `room` is the space between this end of the bar and the calendar's edge, as a percentage of the
// bar's width.
view DateLabel(icon: Drawing, day: Int, room: F64, ...span) {
  <span style.width="{room}%" ...><Icon name={icon}/><span>{plan.date(day)}</span></span>
}

view Stages(planting: Planting) {
  (life, bloom) = (planting.life(plan.garden.margin), planting.bloom())

  if planting.isolation == :picked {
    <Stretch class="growing" days={life} within={life}/>
  } else {
    <Stretch class="margin" days={planting.window(plan.garden.margin)} within={life}/>
    <Stretch class="growing" days={Span { ..life, last: bloom.first - 1 }} within={life}/>
    <Stretch class="ripening" days={Span { ..life, first: bloom.last + 1 }} within={life}/>
    <Stretch class="flowering" days={bloom} within={life}/>
  }
  if planting.isolation is :caged(cage) {
    <Stretch class="mesh cage" days={planting.window(plan.garden.margin)} within={life}>
      <b>{wording.cage_letter(cage)}</b>
    </Stretch>
  }
}
