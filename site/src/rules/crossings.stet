// What the page warns about.
import ./frost
import ./garden { Garden, Id }
import ./planting { Planting, may_flower_on, ripe_day }
import ./span { Span }

// Two plantings that would cross, and the days on which they could.
pub data Crossing { first: Id, second: Id, days: Span }

pub fn Crossing.involves(self, id: Id) -> Bool { @first == id or @second == id }

spec fn is_real(garden: Garden, crossing: Crossing) -> Bool {
  first = garden.plantings.get(crossing.first) else return false
  second = garden.plantings.get(crossing.second) else return false
  margin = garden.margin
  crossing.first < crossing.second and first.crosses(second, margin) and every day: Int {
    crossing.days.has(day)
      == (may_flower_on(first, margin, day) and may_flower_on(second, margin, day))
  }
}

pub fn find(garden: Garden) -> List<Crossing> {
  // There are no false alarms, and each warning has just the days that the two share.
  claim every crossing in result { is_real(garden, crossing) }

  // No pair is missed.
  claim every id, planting in garden.plantings {
    every other_id, other in garden.plantings {
      if id < other_id and planting.crosses(other, garden.margin) {
        result.any(it => it.first == id and it.second == other_id)
      }
    }
  }

  // No pair is listed twice. `is_real` rules out its being listed the other way round.
  claim result.all_distinct(crossing => (crossing.first, crossing.second))

  margin = garden.margin
  var found = List<Crossing>()
  for first, planting in garden.plantings {
    invariant found.all_distinct(crossing => (crossing.first, crossing.second))

    spec earlier = found
    for second, other in garden.plantings {
      invariant every crossing in found {
        if crossing.first == first { not _rest.has(crossing.second) } else { earlier.has(crossing) }
      }

      if first < second and planting.crosses(other, margin) {
        days = planting.window(margin).shared_with(other.window(margin)) else panic("they overlap")
        found.push(Crossing { first, second, days })
      }
    }
  }

  found
}

// Whether `planting`, in the place of the one that has this id, would cross with no other.
pub spec fn is_kept_apart(garden: Garden, id: Id, planting: Planting) -> Bool {
  every other_id, other in garden.plantings {
    other_id == id or not planting.crosses(other, garden.margin)
  }
}

// Whether `planting`, in the place of the one that has this id, would give ripe seed that's true.
pub fn comes_true(garden: Garden, id: Id, planting: Planting) -> Bool {
  spec ripens = planting.isolation != :picked and ripe_day(planting) <= garden.season.first_frost
  spec is_frosted = frost.flowers_in_frost(garden.season, planting)
  claim result == (ripens and not is_frosted and is_kept_apart(garden, id, planting))

  // This is asked of every day of the year during a drag, so the cheap tests come first.
  if planting.isolation == :picked or planting.is_late(garden.season.first_frost) { return false }
  is_crossed = garden.plantings.any(
    (other_id, other) => other_id != id and planting.crosses(other, garden.margin)
  )
  not is_crossed and not frost.is_too_early(garden.season, planting)
}

pub data Tally { coming_true: Int, grown_for_seed: Int }

pub fn tally(garden: Garden) -> Tally {
  Tally {
    coming_true: garden.plantings.count((id, it) => comes_true(garden, id, it)),
    grown_for_seed: garden.plantings.count((_, it) => it.isolation != :picked),
  }
}

// The harm to avoid is that the grower shares seed that she was told was true, when a relative was
// shedding pollen beside it, even if either came early or lingered by as much as the margin.
pub proof fn true_seed_met_no_pollen(garden: Garden, id: Id, other_id: Id, day: Int) {
  claim if garden.plantings.get(id) is some(saved)
      and garden.plantings.get(other_id) is some(other) {
    are_exposed = saved.isolation == :open and other.isolation == :open
    are_relatives = id != other_id and saved.species == other.species
    are_in_flower =
      may_flower_on(saved, garden.margin, day) and may_flower_on(other, garden.margin, day)
    if are_exposed and are_relatives and are_in_flower { not comes_true(garden, id, saved) }
  }
}
