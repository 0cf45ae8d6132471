// The ways out of a warning that the page offers, and why it offers no others. Each remedy changes
// just one planting.
import ./calendar { Day, days_in_year }
import ./catalog
import ./change { Change }
import ./garden { Garden, Id }
import ./jobs
import ./offers
import ./planting { Cage, Planting }
import ./sowing

pub type Remedy = sow(Day) | cage(Cage) | pick

pub fn Remedy.change(self, id: Id) -> Change {
  match self {
    :sow(day) => :sow(id, day)
    :cage(cage) => :isolate(id, :caged(cage))
    :pick => :isolate(id, :picked)
  }
}

// Why a kind of remedy isn't offered. A day here is that of the latest marked sowing.
pub type Obstacle =
  | already_sown
  | no_safe_day
  | no_safe_day_from(Day)
  | no_time_to_cage_from(Day)
  | no_free_cage
  | too_late_to_cage
  | too_late_to_pick

// Each kind of remedy that suits the warning is either offered or has an obstacle. Both lists go in
// the order of a date, a cage and picking.
pub data Advice { remedies: List<Remedy> = [], obstacles: List<Obstacle> = [] }

// Returns what could be done so that neither frost catches this planting, which is to move it.
pub fn for_frost(garden: Garden, id: Id) -> Advice {
  claim every remedy: Remedy {
    result.remedies.has(remedy) == (remedy is :sow(_) and is_offered(garden, id, remedy))
  }

  planting = garden.plantings.get(id) else return Advice {}
  match nearest_safe_day(garden, id, planting) {
    some(day) => Advice { remedies: [:sow(day)] }
    none => Advice { obstacles: [obstacle_to_moving(garden, planting)] }
  }
}

fn obstacle_to_moving(garden: Garden, planting: Planting) -> Obstacle {
  if planting.is_already_sown { return :already_sown }
  latest = offers.latest_marked(garden) else return :no_safe_day
  is_caged_before_sown =
    planting.isolation is :caged(_) and planting.window(garden.margin).first < planting.sown
  if is_caged_before_sown { :no_time_to_cage_from(latest) } else { :no_safe_day_from(latest) }
}

// Returns what could be done to this planting so that it no longer crosses.
pub fn for_crossing(garden: Garden, id: Id) -> Advice {
  claim every remedy: Remedy {
    result.remedies.has(remedy) == is_offered(garden, id, remedy)
  }

  // The harm to avoid is a job that she can no longer do, after which crossed seed is called true.
  claim every remedy in result.remedies {
    jobs.asks_nothing_too_late(garden, remedy.change(id).applied_to(garden))
  }

  planting = garden.plantings.get(id) else return Advice {}

  // A safe date is clear of relatives as well as of frost.
  var advice = for_frost(garden, id)
  match offers.cage_for(garden, id, planting) {
    :offered(cage) => advice.remedies.push(:cage(cage))
    :none_free => advice.obstacles.push(:no_free_cage)
    :too_late => advice.obstacles.push(:too_late_to_cage)
  }

  if is_leafy(planting) {
    if offers.is_too_late_to_pick(garden, planting) {
      advice.obstacles.push(:too_late_to_pick)
    } else {
      advice.remedies.push(:pick)
    }
  }

  prove every remedy in advice.remedies {
    jobs.asks_nothing_too_late(garden, remedy.change(id).applied_to(garden))
  } by {
    offer_is_in_time(garden, id, remedy)
  }

  advice
}

proof fn offer_is_in_time(garden: Garden, id: Id, remedy: Remedy) {
  require is_offered(garden, id, remedy)
  claim jobs.asks_nothing_too_late(garden, remedy.change(id).applied_to(garden))
}

spec fn is_offered(garden: Garden, id: Id, remedy: Remedy) -> Bool {
  planting = garden.plantings.get(id) else return false
  may_bloom = planting.sown + planting.timing.to_flower - garden.margin
  match remedy {
    :sow(day) => nearest_safe_day(garden, id, planting) == day
    :cage(cage) => not offers.has_passed(garden, may_bloom)
      and is_free(garden, id, planting, cage)
      and every earlier in 0..cage { not is_free(garden, id, planting, earlier) }
    :pick => catalog.crop_of(planting.species)?.is_leafy == true
      and not offers.has_passed(garden, max(planting.sown, may_bloom - 1))
  }
}

// Whether she owns this cage, and it's over nothing else on any day when the planting would need
// it.
spec fn is_free(garden: Garden, id: Id, planting: Planting, cage: Cage) -> Bool {
  caged = Planting { ..planting, isolation: :caged(cage) }
  cage < garden.cage_count and every other_id, other in garden.plantings {
    other_id == id or not caged.competes_with(other, garden.margin)
  }
}

// Returns the shortest move to a safe day that hasn't passed, and on which the planting can be sown
// outdoors.
fn nearest_safe_day(garden: Garden, id: Id, planting: Planting) -> Day? {
  claim if result is some(day) {
    offers.can_be_offered(garden, planting.species, day) and is_safe_in_time(garden, id, day)
  }

  claim every other in 0..days_in_year {
    if offers.can_be_offered(garden, planting.species, other)
        and is_safe_in_time(garden, id, other) {
      result is some(day) and (day - planting.sown).abs() <= (other - planting.sown).abs()
    }
  }

  earliest = offers.first_day_offered(garden, planting.species)
  var safe_days = List<Day>()
  for day in earliest..days_in_year {
    invariant every done in earliest..day {
      safe_days.has(done) == is_safe_in_time(garden, id, done)
    }

    invariant every found in safe_days { earliest <= found < day }

    if is_safe_in_time(garden, id, day) { safe_days.push(day) }
  }

  safe_days.min_by(day => (day - planting.sown).abs())
}

// A wide margin puts a cage on before the sowing, so the cage's day may have passed though the
// sowing's hasn't.
fn is_safe_in_time(garden: Garden, id: Id, day: Day) -> Bool {
  spec is_cage_too_late = garden.plantings.get(id) is some(was)
    and was.isolation is :caged(cage)
    and is_free(garden, id, Planting { ..was, sown: day }, cage)
    and offers.has_passed(garden, day + was.timing.to_flower - garden.margin)
  claim result == (sowing.is_safe(garden, id, day) and not is_cage_too_late)

  if not sowing.is_safe(garden, id, day) { return false }
  moved = garden.fitted(id, Planting { ..garden.plantings[id], sown: day })
  moved.isolation == :open or not offers.is_too_late_to_cage(garden, moved)
}

fn is_leafy(planting: Planting) -> Bool { catalog.crop_of(planting.species)?.is_leafy == true }
