// Whether a planting's seed comes true, and if not, why not. Each function judges `planting` in the
// place of the one that has this id, so that a move can be tried without being made.
import ./crossings
import ./frost
import ./garden { Garden, Id }
import ./planting { Planting, may_flower_on, ripe_day }

// A crop that's picked has none of these, and no seed either.
pub type Trouble = too_early | late | crossed

fn has(garden: Garden, id: Id, planting: Planting, trouble: Trouble) -> Bool {
  match trouble {
    :too_early => frost.is_too_early(garden.season, planting)
    :late => planting.is_late(garden.season.first_frost)
    :crossed => crossings.is_crossed(garden, id, planting)
  }
}

pub fn troubles(garden: Garden, id: Id, planting: Planting) -> List<Trouble> {
  claim comes_true(garden, id, planting) == (planting.isolation != :picked and result.is_empty())

  Trouble.all.filter(trouble => has(garden, id, planting, trouble))
}

// Late seed is lost altogether, and frosted flowers matter more than whose pollen they met.
pub fn worst_trouble(garden: Garden, id: Id, planting: Planting) -> Trouble? {
  [Trouble.late, :too_early, :crossed].first_where(trouble => has(garden, id, planting, trouble))
}

// Whether it would come true if it were kept from its relatives.
pub fn misses_both_frosts(garden: Garden, id: Id, planting: Planting) -> Bool {
  not has(garden, id, planting, :late) and not has(garden, id, planting, :too_early)
}

pub fn comes_true(garden: Garden, id: Id, planting: Planting) -> Bool {
  spec ripens = planting.isolation != :picked and ripe_day(planting) <= garden.season.first_frost
  spec is_frosted = frost.flowers_in_frost(garden.season, planting)
  claim result == (ripens and not is_frosted and crossings.is_kept_apart(garden, id, planting))

  // This is asked of every day of the year during a drag, so the cheap tests come first.
  planting.isolation != :picked
    and not has(garden, id, planting, :late)
    and not has(garden, id, planting, :crossed)
    and not has(garden, id, planting, :too_early)
}

pub data Tally { coming_true: Int, grown_for_seed: Int }

pub fn tally(garden: Garden) -> Tally {
  Tally {
    coming_true: garden.plantings.count((id, it) => comes_true(garden, id, it)),
    grown_for_seed: garden.plantings.count((_, it) => it.isolation != :picked),
  }
}

// The harm to avoid is that the grower shares seed that she was told was true, when a relative was
// shedding pollen beside it, even if either came early or lingered by as much as the margin.
pub proof fn true_seed_met_no_pollen(garden: Garden, id: Id, other_id: Id, day: Int) {
  claim if garden.plantings.get(id) is some(saved)
      and garden.plantings.get(other_id) is some(other) {
    are_exposed = saved.isolation == :open and other.isolation == :open
    are_relatives = id != other_id and saved.species == other.species
    are_in_flower =
      may_flower_on(saved, garden.margin, day) and may_flower_on(other, garden.margin, day)
    if are_exposed and are_relatives and are_in_flower { not comes_true(garden, id, saved) }
  }
}
