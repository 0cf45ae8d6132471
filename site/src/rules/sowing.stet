// The sowing dates that the page shades for the variety that's selected.
import ./calendar { Day, days_in_year }
import ./catalog
import ./crossings
import ./garden { Garden, Id, Season }
import ./planting { Planting, may_flower_on }
import ./span { Span }
import ./species { Species }

pub fn is_safe(garden: Garden, id: Id, day: Day) -> Bool {
  planting = garden.plantings.get(id) else return false
  if planting.is_already_sown { return false }
  crossings.comes_true(garden, id, garden.fitted(id, Planting { ..planting, sown: day }))
}

// Returns the safe days, joined into runs.
pub fn safe_spans(garden: Garden, id: Id) -> List<Span> {
  claim every day in 0..days_in_year {
    result.any(span => span.has(day)) == is_safe(garden, id, day)
  }

  // The figure may show months of another year, in which nothing can be sown.
  claim every span in result { 0 <= span.first and span.last < days_in_year }

  runs(List.filled_by(days_in_year, day => is_safe(garden, id, day)))
}

fn runs(flags: [Bool]) -> List<Span> {
  claim every day in 0..flags.size { result.any(span => span.has(day)) == flags[day] }
  claim every span in result { 0 <= span.first and span.last < flags.size }

  var spans = List<Span>(), first = 0
  for day, flag in flags {
    invariant 0 <= first <= day and (first == day or flags.get(day) == true)
    invariant every span in spans { 0 <= span.first and span.last < first }
    invariant every done in 0..first { spans.any(span => span.has(done)) == flags[done] }
    invariant every pending in first..day { flags[pending] }

    if not flag {
      first = day + 1
    } else if flags.get(day + 1) != true {
      spans.push(Span { first, last: day })
      first = day + 1
    }
  }

  spans
}

fn after_sowing(take garden: Garden, id: Id, day: Day) -> Garden {
  garden.sow(id, day)
  garden
}

// A day is shaded exactly if making the move would leave the planting with no crossing, no flower
// in the spring frost, and seed that's ripe by the autumn one. One that's already sown can't move.
pub proof fn shading_foretells_the_move(garden: Garden, id: Id, day: Day) {
  spec after = after_sowing(garden, id, day)
  claim if after.plantings.get(id) is some(moved) {
    is_apart = every other_id, other in after.plantings {
      other_id == id or not moved.crosses(other, after.margin)
    }

    ripens = moved.isolation != :picked and moved.ripe() <= after.season.first_frost
    comes_true = is_apart and ripens and not flowers_in_frost(after.season, moved)
    is_safe(garden, id, day) == (comes_true and not moved.is_already_sown)
  }
}

const hardy_head_start = 28

// An earlier sowing is allowed, but has to be started under cover. A species that isn't in the
// catalog is taken to be tender.
pub fn first_day_outdoors(season: Season, species: Species) -> Int {
  is_hardy = catalog.crop_of(species)?.is_hardy else false
  season.last_frost + 1 - if is_hardy { hardy_head_start } else { 0 }
}

// Returns the latest day on which anything is marked as sown. The days before it have passed.
pub fn latest_marked(garden: Garden) -> Day? {
  garden.plantings.filter((_, it) => it.is_already_sown).map((_, it) => it.sown).max()
}

pub fn has_passed(garden: Garden, day: Int) -> Bool {
  garden.plantings.any((_, it) => it.is_already_sown and day < it.sown)
}

// The day of the latest marked sowing hasn't passed, and with nothing marked, none has.
pub proof fn days_pass_up_to_the_latest_mark(garden: Garden, day: Int) {
  claim has_passed(garden, day) == (latest_marked(garden) is some(latest) and day < latest)
}

// Whether a remedy or a suggestion may move a planting of this species to this day.
pub spec fn can_be_offered(garden: Garden, species: Species, day: Int) -> Bool {
  is_past = any _, other in garden.plantings { other.is_already_sown and day < other.sown }
  day >= first_day_outdoors(garden.season, species) and not is_past
}

pub fn first_day_offered(garden: Garden, species: Species) -> Int {
  claim result >= 0
  claim every day in 0..days_in_year { (day >= result) == can_be_offered(garden, species, day) }

  max(first_day_outdoors(garden.season, species), latest_marked(garden) else 0)
}

// A cage is only netting, so it makes no difference here.
pub fn is_too_early(season: Season, planting: Planting) -> Bool {
  claim result == flowers_in_frost(season, planting)

  if planting.isolation == :picked { return false }
  first_flower = planting.bloom().first
  prove may_flower_on(planting, 0, first_flower)
  first_flower < first_day_outdoors(season, planting.species)
}

// Whether it's in flower, without the margin, on any day before its species can go outdoors.
pub spec fn flowers_in_frost(season: Season, planting: Planting) -> Bool {
  any day: Int {
    day < first_day_outdoors(season, planting.species) and may_flower_on(planting, 0, day)
  }
}
