// The order of the rows in Fig. 1. Relatives go together, and otherwise things go in the order that
// they were added, so no row moves when a date does.
import ./garden { Garden, Id }
import ./species { Species }

pub fn species_in(garden: Garden) -> List<Species> {
  Set.of(garden.plantings.map((_, it) => it.species)).keys()
}

pub fn ids_of(garden: Garden, species: Species) -> List<Id> {
  garden.plantings.keys().filter(id => garden.plantings[id].species == species)
}

pub fn ids_in(garden: Garden) -> List<Id> {
  species_in(garden).flat_map(species => ids_of(garden, species))
}
