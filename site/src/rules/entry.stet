// What's typed in the form for a variety, and the checks that turn it into a planting.
import text_search
import unicode
import ./calendar { Day }
import ./catalog { Crop }
import ./garden { Garden, Id }
import ./planting { Days, Planting, Timing }
import ./species { Species }

pub data Entry {
  sown: Day,
  name: Text = "",
  species: Text = "",
  to_flower: Days? = none,
  in_flower: Days? = none,
  to_ripen: Days? = none,
}

pub table Problem | advice: Str {
  no_name         | "Give the variety a name."
  name_taken      | "That variety is already in the garden."
  no_species      | "Say which species it is, since that decides what it can cross with."
  short_species   | "Write out both words of the Latin name, as in Cucurbita pepo."
  no_timing       | "Fill in the days for all three stages."
}

pub fn Entry.from_planting(planting: Planting) -> Entry {
  Timing { to_flower, in_flower, to_ripen } = planting.timing
  Entry {
    sown: planting.sown,
    name: planting.name,
    species: planting.species.name,
    to_flower,
    in_flower,
    to_ripen,
  }
}

// `id` is that of the planting being edited, which keeps its isolation, and may keep its name.
pub fn Entry.to_planting(self, garden: Garden, id: Id?) -> Planting {
  name = unicode.trim(@name)
  if name.is_empty() { fail Problem.no_name }
  for other_id, other in garden.plantings {
    if id != other_id and unicode.name_key(other.name) == unicode.name_key(name) {
      fail Problem.name_taken
    }
  }

  species = Species.named(@species) else fail Problem.no_species
  if not species.is_written_out() or is_unfinished_search(species) { fail Problem.short_species }
  timing = @timing() else fail Problem.no_timing
  isolation = if id is some(edited) and garden.plantings.get(edited) is some(it) {
    it.isolation
  } else {
    :open
  }

  Planting { name, species, timing, sown: @sown, isolation }
}

// "sweet corn" and "Zea ma" were meant to find Zea mays. As species of their own they'd hide a
// cross.
fn is_unfinished_search(species: Species) -> Bool {
  catalog.crop_of(species) is none
    and Crop.all.any(it => text_search.contains("{it.latin}, {it.includes}", species.name))
}

fn Entry.timing(self) -> Timing? {
  Timing { to_flower: try @to_flower, in_flower: try @in_flower, to_ripen: try @to_ripen }
}
