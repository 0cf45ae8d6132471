// Dates and cages for the whole garden, which the page calls a suggested plan.
import ./arranging { Fate }
import ./garden { Garden, Id }
import ./jobs
import ./offers
import ./planting { Planting }
import ./row_order
import ./seed
import ./species { Species }

pub type Proposal { pub readonly before: Garden, pub readonly after: Garden }
  claim is_rearranged(@before, @after)
  claim is_allowed(@before, @after)
  claim jobs.asks_nothing_too_late(@before, @after)

// Whether nothing differs but the dates and cages of plantings that were in the open, and none
// that's already sown has moved.
pub spec fn is_rearranged(before: Garden, after: Garden) -> Bool {
  after.season == before.season
    and after.margin == before.margin
    and after.cage_count == before.cage_count
    and after.plantings.keys() == before.plantings.keys()
    and every id, was in before.plantings {
      after.plantings.get(id) is some(now) and is_moved_or_caged_at_most(was, now)
    }
}

spec fn is_moved_or_caged_at_most(was: Planting, now: Planting) -> Bool {
  if was.isolation != :open { return now == was }
  sown = if was.is_already_sown { was.sown } else { now.sown }
  now.isolation != :picked and now == Planting { ..was, sown, isolation: now.isolation }
}

// The search isn't proved, so its answer has to pass this.
fn is_allowed(before: Garden, after: Garden) -> Bool {
  claim result == every id, was in before.plantings {
    after.plantings.get(id) is some(now)
      and (now == was or seed.comes_true(after, id, now))
      and (not seed.comes_true(before, id, was) or seed.comes_true(after, id, now))
      and (now.sown == was.sown or offers.can_be_offered(before, was.species, now.sown))
      and (now.isolation == was.isolation or not offers.is_too_late_to_cage(before, now))
  }

  before.plantings.all((id, was) => {
    now = after.plantings.get(id) else return false
    has_to_come_true = now != was or seed.comes_true(before, id, was)
    if has_to_come_true and not seed.comes_true(after, id, now) { return false }
    is_newly_caged = now.isolation != was.isolation
    if is_newly_caged and offers.is_too_late_to_cage(before, now) { return false }
    now.sown == was.sown or now.sown >= offers.first_day_offered(before, was.species)
  })
}

pub fn Proposal.new(before: Garden) -> Proposal {
  claim identical(result.before, before)

  // A step changes something only if that gives more true seed, so this ends.
  var after = before
  loop {
    invariant is_rearranged(before, after)

    at_start = copy after
    for species in row_order.species_in(before) { improve(edit after, species) }
    if after == at_start { break }
  }

  if not is_allowed(before, after) { panic("the search found a plan that isn't allowed") }
  Proposal { before, after }
}

fn improve(edit garden: Garden, species: Species) {
  claim is_rearranged(old garden, garden)

  if is_too_crowded(garden, species) { return }
  ids = open_rows(garden, species)
  for row, fate in arranging.best(garden, ids) { carry_out(edit garden, ids[row], fate) }
}

fn carry_out(edit garden: Garden, id: Id, fate: Fate) {
  require garden.plantings.get(id)?.isolation == :open
  claim is_rearranged(old garden, garden)

  planting = garden.plantings[id]
  if fate.is_caged {
    :offered(cage) = offers.cage_for(garden, id, planting) else panic("the search found it a cage")
    garden.isolate(id, :caged(cage))
  } else {
    garden.sow(id, planting.sown + fate.shift)
  }
}

fn open_rows(garden: Garden, species: Species) -> List<Id> {
  row_order.ids_of(garden, species).filter(id => garden.plantings[id].isolation == :open)
}

fn is_too_crowded(garden: Garden, species: Species) -> Bool {
  open_rows(garden, species).size > arranging.max_open
}

// Returns the species that were left alone for having too many open plantings.
pub fn Proposal.too_crowded(self) -> List<Species> {
  row_order.species_in(@before).filter(species => is_too_crowded(@before, species))
}

// Whether this is still the garden that it was made for. `==` ignores the order of the rows.
pub fn Proposal.is_for(self, garden: Garden) -> Bool {
  claim result == identical(garden, @before)

  proof maps_go_by_entries()
  garden == @before and garden.plantings.keys() == @before.plantings.keys()
}
