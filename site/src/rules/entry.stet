// What's typed in the form for a variety, and the checks that turn it into a planting.
import unicode
import ./calendar { Day }
import ./garden { Garden, Id }
import ./planting { Days, Planting, Timing }
import ./species { Species }
import ./varieties { Problem }

pub data Entry {
  sown: Day,
  name: Text = "",
  species: Text = "",
  to_flower: Days? = none,
  in_flower: Days? = none,
  to_ripen: Days? = none,
}

pub fn Entry.from_planting(planting: Planting) -> Entry {
  Timing { to_flower, in_flower, to_ripen } = planting.timing
  Entry {
    sown: planting.sown,
    name: planting.name,
    species: planting.species.name,
    to_flower,
    in_flower,
    to_ripen,
  }
}

// `id` is that of the planting being edited, which keeps its isolation, and may keep its name.
pub fn Entry.to_planting(self, garden: Garden, id: Id?) -> Planting {
  claim if succeeds { varieties.is_sound_row(garden, id, result) }
  claim if succeeds and id is some(edited) and garden.plantings.get(edited) is some(was) {
    result.isolation == was.isolation
  }

  name = unicode.trim(@name)
  if varieties.name_problem(garden, id, name) is some(problem) { fail problem }
  species = Species.from_typing(@species) else fail Problem.no_species
  if varieties.species_problem(species) is some(problem) { fail problem }
  timing = @timing() else fail Problem.no_timing
  isolation = if id is some(edited) and garden.plantings.get(edited) is some(it) {
    it.isolation
  } else {
    :open
  }

  Planting { name, species, timing, sown: @sown, isolation }
}

fn Entry.timing(self) -> Timing? {
  Timing { to_flower: try @to_flower, in_flower: try @in_flower, to_ripen: try @to_ripen }
}
