// The dialog that shows a proposal, to accept or to cancel.
import locale
import widgets/dialog
import ./rules/arranging
import ./rules/calendar { Calendar }
import ./rules/crossings
import ./rules/garden { Garden, Id }
import ./rules/planting { Planting }
import ./rules/proposal { Proposal }
import ./rules/seed
import ./state/plan
import ./state/store
import ./wording

var pending: Proposal? = none

pub view ProposeButton(label: Str) {
  // A faulty row may be hiding a crossing.
  <button disabled={plan.fault is not none} on.click={@pending = Proposal(store.saved)}>
    {label}
  </button>
}

fn accept(shown: Proposal) {
  if plan.apply(:accept(shown)) { @pending = none }
}

pub view ProposalDialog() {
  shown = @pending else return
  is_current = shown.is_for(store.saved)
  can_accept = is_current and shown.after != shown.before

  <dialog.Dialog aria-label="A suggested plan" on.close={@pending = none}>
    // With the focus on a button, a long proposal would open at its end.
    <h2 tabindex="-1" autofocus={is_current}>"A suggested plan"</h2>
    if is_current {
      <Details shown={shown}/>
    } else {
      <p class="alert warning" role="alert">
        "The garden has changed since this plan was suggested, so it can’t be accepted."
      </p>
    }
    <footer>
      <button on.click={@pending = none}>"Cancel"</button>
      if can_accept {
        <button class="primary" on.click={accept(shown)}>"Accept"</button>
      }
      if not is_current { <ProposeButton label="Suggest again"/> }
    </footer>
  </dialog.Dialog>
}

view Details(shown: Proposal) {
  (before, after) = (seed.tally(shown.before), seed.tally(shown.after))

  <div class="proposal">
    <p class="outcome">
      if shown.after != shown.before {
        <b>"{before.coming_true} of {before.grown_for_seed}"</b> " becomes "
      } else if after.coming_true < after.grown_for_seed {
        "There’s nothing to change, since no date or cage was found that helps. It stays at "
      } else {
        "There’s nothing to change. It stays at "
      }
      <b>"{after.coming_true} of {after.grown_for_seed}"</b> " coming true."
    </p>
    if shown.after != shown.before { <Changes shown={shown}/> }
    for species in shown.too_crowded() key species.name {
      <p class="crowded">
        <i>{species.name}</i>
        " has too many open plantings, more than {arranging.max_open}, so it’s left alone."
      </p>
    }
    if after.coming_true < after.grown_for_seed { <Unsolved garden={shown.after}/> }
  </div>
}

view Changes(shown: Proposal) {
  <h3>"Changes"</h3>
  <ul class="changes">
    for id, was in shown.before.plantings {
      now = shown.after.plantings[id]
      if now == was { continue }
      <li><b>{was.name}</b> ": {describe_change(was, now, shown.before.season.calendar)}."</li>
    }
  </ul>
}

fn describe_change(was: Planting, now: Planting, year: Calendar) -> Text {
  var parts = List<Text>()
  if now.sown != was.sown {
    parts.push("move from {year.date(was.sown)} to {year.date(now.sown)}")
  }

  if now.isolation is :caged(cage) { parts.push("put in cage {wording.cage_letter(cage)}") }
  parts.join(", and ")
}

view Unsolved(garden: Garden) {
  <h3>"Still wouldn’t come true"</h3>
  <ul class="unsolved">
    for id, planting in garden.plantings {
      if planting.isolation == :picked or seed.comes_true(garden, id, planting) { continue }
      <li><b>{planting.name}</b> " {describe_troubles(garden, id, planting)}."</li>
    }
  </ul>
}

fn describe_troubles(garden: Garden, id: Id, planting: Planting) -> Text {
  seed.troubles(garden, id, planting)
    .map(trouble => match trouble {
      :too_early => Text("would flower too early")
      :late => "won’t ripen before frost"
      :crossed => "can cross with {locale.list(crossings.partners(garden, id, planting))}"
    })
    .join(", and ")
}
