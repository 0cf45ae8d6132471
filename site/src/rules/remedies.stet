// The ways out of a warning that the page offers. Each changes just one planting.
import ./calendar { Day, days_in_year }
import ./catalog
import ./change { Change }
import ./garden { Garden, Id }
import ./jobs
import ./planting { Cage, Planting }
import ./sowing

pub type Remedy = sow(Day) | cage(Cage) | pick

pub fn Remedy.change(self, id: Id) -> Change {
  match self {
    :sow(day) => :sow(id, day)
    :cage(cage) => :isolate(id, :caged(cage))
    :pick => :isolate(id, :picked)
  }
}

// Returns what could be done to this planting so that it no longer crosses.
pub fn for_crossing(garden: Garden, id: Id) -> List<Remedy> {
  claim every remedy: Remedy { result.has(remedy) == is_offered(garden, id, remedy) }

  // The harm to avoid is a job that she can no longer do, after which crossed seed is called true.
  claim every remedy in result {
    jobs.asks_nothing_too_late(garden, remedy.change(id).applied_to(garden))
  }

  planting = garden.plantings.get(id) else return []
  var found = List<Remedy>()
  if nearest_safe_day(garden, id, planting) is some(day) { found.push(:sow(day)) }
  if free_cage(garden, id, planting) is some(cage) { found.push(:cage(cage)) }
  if catalog.crop_of(planting.species)?.is_leafy == true { found.push(:pick) }
  found
}

spec fn is_offered(garden: Garden, id: Id, remedy: Remedy) -> Bool {
  planting = garden.plantings.get(id) else return false
  match remedy {
    :sow(day) => nearest_safe_day(garden, id, planting) == day
    :cage(cage) => is_free(garden, id, planting, cage)
      and every earlier in 0..cage { not is_free(garden, id, planting, earlier) }
    :pick => catalog.crop_of(planting.species)?.is_leafy == true
  }
}

// Whether she owns this cage, and it's over nothing else on any day when the planting would need
// it.
spec fn is_free(garden: Garden, id: Id, planting: Planting, cage: Cage) -> Bool {
  caged = Planting { ..planting, isolation: :caged(cage) }
  cage < garden.cage_count and every other_id, other in garden.plantings {
    other_id == id or not caged.competes_with(other, garden.margin)
  }
}

// Returns the shortest move to a safe day that hasn't passed, and on which the planting can be sown
// outdoors.
pub fn nearest_safe_day(garden: Garden, id: Id, planting: Planting) -> Day? {
  claim if result is some(day) {
    sowing.can_be_offered(garden, planting.species, day) and sowing.is_safe(garden, id, day)
  }

  claim every other in 0..days_in_year {
    if sowing.can_be_offered(garden, planting.species, other)
        and sowing.is_safe(garden, id, other) {
      result is some(day) and (day - planting.sown).abs() <= (other - planting.sown).abs()
    }
  }

  earliest = sowing.first_day_offered(garden, planting.species)
  var safe_days = List<Day>()
  for day in earliest..days_in_year {
    invariant every done in earliest..day {
      safe_days.has(done) == sowing.is_safe(garden, id, done)
    }

    invariant every found in safe_days { earliest <= found < day }

    if sowing.is_safe(garden, id, day) { safe_days.push(day) }
  }

  safe_days.min_by(day => (day - planting.sown).abs())
}

pub fn free_cage(garden: Garden, id: Id, planting: Planting) -> Cage? {
  for cage in 0..garden.cage_count {
    if garden.has_room(id, Planting { ..planting, isolation: :caged(cage) }) { return cage }
  }

  none
}
