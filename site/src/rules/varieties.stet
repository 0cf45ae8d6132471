// What each row has to be for the warnings to be right. Two rows of one variety would be warned of
// though they can't cross, and a species that isn't written out would hide a crossing.
//
// This isn't a claim on Garden, since a plan that was saved with such a row would be lost.
import text_search
import unicode
import ./catalog { Crop }
import ./garden { Garden, Id }
import ./planting { Planting }
import ./species { Species }

pub table Problem | advice: Str {
  no_name         | "Give the variety a name."
  name_taken      | "That variety is already in the garden."
  no_species      | "Say which species it is, since that decides what it can cross with."
  short_species   | "Write out both words of the Latin name, as in Cucurbita pepo."
  buried_species  | "Give just the Latin name, as in Cucurbita pepo."
  no_timing       | "Fill in the days for all three stages."
}

// Whether `planting` could be the row that has this id, or a new row if that's none.
pub spec fn is_sound_row(garden: Garden, id: Id?, planting: Planting) -> Bool {
  not unicode.trim(planting.name).is_empty()
    and planting.species.is_written_out()
    and not is_unfinished_search(planting.species)
    and every other_id, other in garden.plantings {
      id == other_id or variety_key(other.name) != variety_key(planting.name)
    }
}

pub spec fn are_sound(garden: Garden) -> Bool {
  every id, planting in garden.plantings { is_sound_row(garden, id, planting) }
}

pub data Fault { variety: Text, problem: Problem }

pub fn first_fault(garden: Garden) -> Fault? {
  claim (result is none) == are_sound(garden)
  claim if result is some(fault) {
    any id, row in garden.plantings {
      row.name == fault.variety and not is_sound_row(garden, id, row)
    }
  }

  for id, planting in garden.plantings {
    found = name_problem(garden, id, planting.name) else species_problem(planting.species)
    if found is some(problem) { return Fault { variety: planting.name, problem } }
  }

  none
}

// `id` is that of the planting being checked, which may keep its own name.
pub fn name_problem(garden: Garden, id: Id?, name: Str) -> Problem? {
  if unicode.trim(name).is_empty() { return :no_name }
  name_key = variety_key(name)
  for other_id, other in garden.plantings {
    if id != other_id and variety_key(other.name) == name_key { return :name_taken }
  }

  none
}

// Two names are one variety if they differ only in case, or in the spaces between their words.
fn variety_key(name: Str) -> Text { unicode.words(unicode.name_key(name)).join(" ") }

pub fn species_problem(species: Species) -> Problem? {
  if not species.is_written_out() or is_unfinished_search(species) { :short_species } else { none }
}

// "sweet corn" and "Zea ma" were meant to find Zea mays. As species of their own they'd hide a
// cross.
fn is_unfinished_search(species: Species) -> Bool {
  catalog.crop_of(species) is none
    and Crop.all.any(it => text_search.contains("{it.latin}, {it.includes}", species.name))
}

// The catalog's species, and those that she has added.
pub fn known_species(garden: Garden) -> Set<Species> {
  Set.of(Crop.all.map(it => it.species()) + garden.plantings.map((_, it) => it.species))
}

// "Squash Cucurbita pepo" would be read as a new species, and so would hide a cross.
pub fn buries_known_species(garden: Garden, typed: Str, read_as: Species) -> Bool {
  known = known_species(garden)
  not known.has(read_as) and known.keys().any(it => it.is_named_in(typed))
}
