// What's wrong with the plan, in words.
import icons { Icon }
import ./plan
import ./rules/crossings { Crossing }
import ./rules/planting { Planting }
import ./wording

pub view Findings() {
  <section class="plate findings" aria-label="Findings">
    <h2><b>"Check"</b> " Will the seed come true?"</h2>
    <Tally/>
    <ul>
      for crossing in plan.all_crossings key (crossing.first, crossing.second) {
        <CrossingWarning crossing={crossing}/>
      }
      for id, planting in plan.garden.plantings {
        if plan.days_late(planting) is some(days) {
          <FrostWarning planting={planting} days={days}/>
        }
      }
    </ul>
  </section>
}

view Tally() {
  plantings = plan.garden.plantings
  grown_for_seed = plantings.count((_, it) => it.isolation != :picked)
  coming_true = plantings.count((id, it) => crossings.comes_true(plan.garden, id, it))

  <p class="tally" class.is-clear={coming_true == grown_for_seed} role="status">
    if grown_for_seed == 0 {
      "Nothing is being grown for seed yet."
    } else {
      <strong>"{coming_true} of {grown_for_seed}"</strong>
      " grown for seed will ripen and come true."
      if coming_true == grown_for_seed { " " <span class="stamp">"All clear"</span> }
    }
  </p>
}

view CrossingWarning(crossing: Crossing) {
  first = plan.garden.plantings.get(crossing.first) else return
  second = plan.garden.plantings.get(crossing.second) else return

  <li class="crossing">
    <h3><i class="hatched"></i>"{first.name} can cross with {second.name}"</h3>
    <p>
      "Both are " <i>{first.species.name}</i>
      ", and may flower together for {wording.days(crossing.days.length())}, "
      "{plan.dates(crossing.days)}."
      if not first.bloom().overlaps(second.bloom()) { " They only meet within the margin." }
    </p>
  </li>
}

view FrostWarning(planting: Planting, days: Int) {
  <li class="late">
    <h3 role="alert"><Icon name={icons.snowflake}/>"{planting.name} won’t ripen before frost"</h3>
    <p>
      "Its seed needs until {plan.date(planting.ripe())}, {wording.days(days)} past the first frost."
    </p>
  </li>
}
