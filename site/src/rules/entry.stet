// What's typed in the form for a variety, and the checks that turn it into a planting.
import unicode
import ./calendar { Day }
import ./change { Change }
import ./garden { Garden, Id }
import ./planting { Days, Planting, Timing }
import ./species { Species }
import ./varieties { Problem }

pub data Entry {
  sown: Day,
  name: Text = "",
  species: Text = "",
  to_flower: Days? = none,
  in_flower: Days? = none,
  to_ripen: Days? = none,
}

spec fn has_dates_of(entry: Entry, planting: Planting) -> Bool {
  entry.sown == planting.sown
    and entry.to_flower == planting.timing.to_flower
    and entry.in_flower == planting.timing.in_flower
    and entry.to_ripen == planting.timing.to_ripen
}

pub fn Entry.from_planting(planting: Planting) -> Entry {
  claim has_dates_of(result, planting)

  Timing { to_flower, in_flower, to_ripen } = planting.timing
  Entry {
    sown: planting.sown,
    name: planting.name,
    species: planting.species.name,
    to_flower,
    in_flower,
    to_ripen,
  }
}

// What the form held when it opened. A new variety has no id yet.
pub data Subject { id: Id?, entry: Entry }

// Another tab may have changed the row since the form opened, or removed it, or given its id to a
// different variety by starting over.
pub fn Subject.row_in(self, garden: Garden) -> Planting? {
  row = try garden.plantings.get(try @id)
  if row.name == @entry.name { row } else { none }
}

pub fn Entry.to_change(self, garden: Garden, subject: Subject) -> Change {
  // It revises the variety that she opened if that's still there, and otherwise adds one.
  spec row = if subject.id is some(edited) { garden.plantings.get(edited) } else { none }
  claim if succeeds {
    if row?.name == subject.entry.name {
      result is :revise(revised, _) and revised == subject.id
    } else {
      result is :add(_)
    }
  }

  // The harm to avoid is that a sowing moves though she didn't touch its date.
  claim if succeeds and result is :revise(_, planting) and @sown == subject.entry.sown {
    row?.sown == planting.sown
  }

  if subject.id is some(id) and subject.row_in(garden) is some(now) {
    :revise(id, @merged(subject.entry, Entry.from_planting(now)).to_planting(garden, id))
  } else {
    :add(@to_planting(garden, none))
  }
}

// Keeps each field that she has changed, and takes the others from the row as it is now.
fn Entry.merged(self, opened: Entry, now: Entry) -> Entry {
  Entry {
    name: @name,
    sown: latest(@sown, opened.sown, now.sown),
    species: latest(@species, opened.species, now.species),
    to_flower: latest(@to_flower, opened.to_flower, now.to_flower),
    in_flower: latest(@in_flower, opened.in_flower, now.in_flower),
    to_ripen: latest(@to_ripen, opened.to_ripen, now.to_ripen),
  }
}

fn latest<T: Equal + Copy>(typed: T, opened: T, now: T) -> T {
  if typed == opened { now } else { typed }
}

// `id` is that of the planting being edited, which keeps its isolation, and may keep its name.
pub fn Entry.to_planting(self, garden: Garden, id: Id?) -> Planting {
  claim if succeeds { varieties.is_sound_row(garden, id, result) }
  claim if succeeds and id is some(edited) and garden.plantings.get(edited) is some(was) {
    result.isolation == was.isolation
  }

  // Every warning rests on these being what she typed.
  claim if succeeds {
    Species.from_typing(@species) == result.species and has_dates_of(self, result)
  }

  name = unicode.words(@name).join(" ")
  if varieties.name_problem(garden, id, name) is some(problem) { fail problem }
  species = Species.from_typing(@species) else fail Problem.no_species
  if varieties.species_problem(species) is some(problem) { fail problem }
  if varieties.buries_known_species(garden, @species, species) { fail Problem.buried_species }
  timing = @timing() else fail Problem.no_timing
  isolation = if id is some(edited) and garden.plantings.get(edited) is some(it) {
    it.isolation
  } else {
    :open
  }

  Planting { name, species, timing, sown: @sown, isolation }
}

fn Entry.timing(self) -> Timing? {
  Timing { to_flower: try @to_flower, in_flower: try @in_flower, to_ripen: try @to_ripen }
}
