// What a remedy or a proposal may still offer, now that some days have passed. She herself isn't
// held to any of this.
import ./calendar { Day, days_in_year }
import ./frost
import ./garden { Garden, Id }
import ./planting { Cage, Planting }
import ./species { Species }

// Returns the latest day on which anything is marked as sown. The days before it have passed.
pub fn latest_marked(garden: Garden) -> Day? {
  garden.plantings.filter((_, it) => it.is_already_sown).map((_, it) => it.sown).max()
}

pub fn has_passed(garden: Garden, day: Int) -> Bool {
  garden.plantings.any((_, it) => it.is_already_sown and day < it.sown)
}

// The day of the latest marked sowing hasn't passed, and with nothing marked, none has.
pub proof fn days_pass_up_to_the_latest_mark(garden: Garden, day: Int) {
  claim has_passed(garden, day) == (latest_marked(garden) is some(latest) and day < latest)
}

// Whether a remedy or a proposal may move a planting of this species to this day.
pub spec fn can_be_offered(garden: Garden, species: Species, day: Int) -> Bool {
  is_past = any _, other in garden.plantings { other.is_already_sown and day < other.sown }
  day >= frost.first_day_outdoors(garden.season, species) and not is_past
}

pub fn first_day_offered(garden: Garden, species: Species) -> Int {
  claim result >= 0
  claim every day in 0..days_in_year { (day >= result) == can_be_offered(garden, species, day) }

  max(frost.first_day_outdoors(garden.season, species), latest_marked(garden) else 0)
}

pub fn is_too_late_to_cage(garden: Garden, planting: Planting) -> Bool {
  has_passed(garden, planting.window(garden.margin).first)
}

pub fn is_too_late_to_pick(garden: Garden, planting: Planting) -> Bool {
  has_passed(garden, planting.last_day_to_pick(garden.margin))
}

pub type CageOffer = offered(Cage) | none_free | too_late

// The first cage that's free is offered, if there's still time to put it on.
pub fn cage_for(garden: Garden, id: Id, planting: Planting) -> CageOffer {
  for cage in 0..garden.cage_count {
    if garden.has_room(id, Planting { ..planting, isolation: :caged(cage) }) {
      return if is_too_late_to_cage(garden, planting) { :too_late } else { :offered(cage) }
    }
  }

  :none_free
}
