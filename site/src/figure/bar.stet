// One planting's bar, from its sowing through flowering to ripe seed.
import icons { Icon }
import ../plan
import ../rules/planting { Planting }
import ../rules/span { Span }
import ../wording
import ./layout { Row }
import ./stretch { Stretch }

pub view Bar(row: Row, shown: Span) {
  planting = row.planting
  life = planting.life(plan.garden.margin)

  <Stretch class="bar" days={life} within={shown}>
    <span class="start">{plan.date(life.first)} <Icon name={icons.sprout}/></span>
    <Stages planting={planting}/>
    <span class="finish">
      <Icon name={if planting.isolation == :picked { icons.scissors } else { icons.bean }}/>
      {plan.date(life.last)}
    </span>
  </Stretch>
}

view Stages(planting: Planting) {
  (life, bloom) = (planting.life(plan.garden.margin), planting.bloom())

  if planting.isolation == :picked {
    <Stretch class="growing" days={life} within={life}/>
  } else {
    <Stretch class="margin" days={planting.window(plan.garden.margin)} within={life}/>
    <Stretch class="growing" days={Span { ..life, last: bloom.first - 1 }} within={life}/>
    <Stretch class="ripening" days={Span { ..life, first: bloom.last + 1 }} within={life}/>
    <Stretch class="flowering" days={bloom} within={life}/>
  }
  if planting.isolation is :caged(cage) {
    <Stretch class="mesh cage" days={planting.window(plan.garden.margin)} within={life}>
      <b>{wording.cage_letter(cage)}</b>
    </Stretch>
  }
}
