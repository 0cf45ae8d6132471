// What the two frosts allow: when a species can go outdoors, and how far a planting misses by.
import ./catalog
import ./garden { Season }
import ./planting { Planting, may_flower_on }
import ./species { Species }

const hardy_head_start = 28

// An earlier sowing is allowed, but has to be started under cover. A species that isn't in the
// catalog is taken to be tender.
pub fn first_day_outdoors(season: Season, species: Species) -> Int {
  is_hardy = catalog.crop_of(species)?.is_hardy else false
  season.last_frost + 1 - if is_hardy { hardy_head_start } else { 0 }
}

// A cage is only netting, so it makes no difference here.
pub fn is_too_early(season: Season, planting: Planting) -> Bool {
  claim result == flowers_in_frost(season, planting)

  if planting.isolation == :picked { return false }
  first_flower = planting.bloom().first
  prove may_flower_on(planting, 0, first_flower)
  first_flower < first_day_outdoors(season, planting.species)
}

// Whether it's in flower, without the margin, on any day before its species can go outdoors.
pub spec fn flowers_in_frost(season: Season, planting: Planting) -> Bool {
  any day: Int {
    day < first_day_outdoors(season, planting.species) and may_flower_on(planting, 0, day)
  }
}

// Returns how long before its first day outdoors it would flower, or none if it isn't too early.
pub fn days_early(season: Season, planting: Planting) -> Int? {
  if not is_too_early(season, planting) { return none }
  first_day_outdoors(season, planting.species) - planting.bloom().first
}

// Returns how long after the first frost its seed would ripen, or none if it isn't late.
pub fn days_late(season: Season, planting: Planting) -> Int? {
  if not planting.is_late(season.first_frost) { return none }
  planting.ripe() - season.first_frost
}
