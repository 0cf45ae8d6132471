// What's wrong with the plan, in words, and what would mend it.
import icons { Icon }
import ./proposal_dialog { ProposeButton }
import ./rules/crossings { Crossing }
import ./rules/frost
import ./rules/garden { Id }
import ./rules/planting { Planting }
import ./rules/remedies { Advice, Obstacle, Remedy }
import ./rules/seed
import ./state/plan
import ./wording

pub view Findings() {
  <section class="plate findings" aria-label="Findings">
    <h2><b>"Check"</b> " Will the seed come true?"</h2>
    <div class="summary">
      <Tally/>
      <div class="screen-only"><ProposeButton label="Suggest a plan"/></div>
    </div>
    <ul tabindex="-1">
      for id, planting in plan.garden.plantings {
        if frost.days_early(plan.garden.season, planting) is some(days) {
          <EarlyWarning id={id} planting={planting} days={days}/>
        }
        if frost.days_late(plan.garden.season, planting) is some(days) {
          <LateWarning id={id} planting={planting} days={days}/>
        }
      }
      for crossing in plan.all_crossings key (crossing.first, crossing.second) {
        <CrossingWarning crossing={crossing}/>
      }
    </ul>
  </section>
}

view Tally() {
  seed.Tally { coming_true, grown_for_seed } = seed.tally(plan.garden)

  // A faulty row may be hiding a crossing.
  is_clear = coming_true == grown_for_seed and plan.fault is none

  <p class="tally" class.is-clear={is_clear} role="status">
    if grown_for_seed == 0 {
      "Nothing is being grown for seed yet."
    } else {
      <strong>"{coming_true} of {grown_for_seed}"</strong>
      " grown for seed will ripen and come true."
      if is_clear { " " <span class="stamp">"All clear"</span> }
    }
  </p>
}

view CrossingWarning(crossing: Crossing) {
  first = plan.garden.plantings.get(crossing.first) else return
  second = plan.garden.plantings.get(crossing.second) else return

  <li class="crossing">
    <h3><i class="hatched"></i>"{first.name} can cross with {second.name}"</h3>
    <p>
      "Both are " <i>{first.species.name}</i>
      ", and may flower together for {wording.days(crossing.days.length())}, "
      "{plan.dates(crossing.days)}."
      if not first.bloom().overlaps(second.bloom()) { " They only meet within the margin." }
    </p>
    <CrossingRemedies id={crossing.first} planting={first}/>
    <CrossingRemedies id={crossing.second} planting={second}/>
  </li>
}

view CrossingRemedies(id: Id, planting: Planting) {
  <Remedies id={id} planting={planting} advice={remedies.for_crossing(plan.garden, id)}/>
}

view EarlyWarning(id: Id, planting: Planting, days: Int) {
  <li class="early">
    <h3 role="alert"><Icon name={icons.snowflake}/>"{planting.name} would flower too early"</h3>
    <p>
      "Its first flower comes on {plan.date(planting.bloom().first)}, "
      "{wording.days(days)} before it can go outdoors."
    </p>
    <Remedies id={id} planting={planting} advice={remedies.for_frost(plan.garden, id)}/>
  </li>
}

view LateWarning(id: Id, planting: Planting, days: Int) {
  <li class="late">
    <h3 role="alert"><Icon name={icons.snowflake}/>"{planting.name} won’t ripen before frost"</h3>
    <p>
      "Its seed needs until {plan.date(planting.ripe())}, {wording.days(days)} past the first frost."
    </p>
    <Remedies id={id} planting={planting} advice={remedies.for_frost(plan.garden, id)}/>
  </li>
}

view Remedies(id: Id, planting: Planting, advice: Advice) {
  <div class="field remedies screen-only">
    <span>{planting.name}</span>
    <div class="choices">
      for index, remedy in advice.remedies key index {
        <button
          class="small"
          aria-label="{planting.name}: {describe(remedy, planting)}"
          on.click={plan.apply(remedy.change(id))}
        >
          {describe(remedy, planting)}
        </button>
      }
      if advice.remedies.is_empty() { <small>"{explain(advice.obstacles)}."</small> }
    </div>
  </div>
}

fn describe(remedy: Remedy, planting: Planting) -> Text {
  match remedy {
    :sow(day) if day < planting.sown => "Sow {wording.days(planting.sown - day)} earlier"
    :sow(day) => "Sow {wording.days(day - planting.sown)} later"
    :cage(cage) => "Use cage {wording.cage_letter(cage)}"
    :pick => "Pick before it blooms"
  }
}

fn explain(obstacles: [Obstacle]) -> Text {
  match obstacles {
    [date, :too_late_to_cage, :too_late_to_pick] =>
      "{clause(date)}, and it’s too late to cage or pick it"
    [date, cage, picking] => "{clause(date)}, {clause(cage)}, and {clause(picking)}"
    else => obstacles.map(clause).join(", and ")
  }
}

// What stands in the way of a date comes first, so those begin the sentence.
fn clause(obstacle: Obstacle) -> Text {
  match obstacle {
    :already_sown => "It’s already sown"
    :no_safe_day => "It has no safe date outdoors"
    :no_safe_day_from(day) => "It has no safe date outdoors from {plan.date(day)} on"
    :no_time_to_cage_from(day) =>
      "It has no safe date outdoors from {plan.date(day)} on that leaves time to cage it"
    :no_free_cage => "no cage is free"
    :too_late_to_cage => "it’s too late to cage it"
    :too_late_to_pick => "it’s too late to pick it"
  }
}
