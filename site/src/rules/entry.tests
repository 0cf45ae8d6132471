import json
import ./fixtures { garden_of, squash }
import ./garden_file

// What a packet or a catalog may have around a Latin name.
const marks: List<Text> =
  "()[]*_'\"“”‘’«»;:,/|–—†®™¹2\u{ad}\u{200b}\u{200e}\u{2060}\u{feff}".char_list()
    .map(char => "{char}")

// One is in the catalog, and the other is only in her garden.
const known: List<(Text, Text)> = [("Zea", "mays"), ("Capsella", "bursa-pastoris")]

fn species_saved(typed: Str) -> Text? {
  own = Species.named("Capsella bursa-pastoris") else panic("no species")
  garden = garden_of([Planting { ..squash(100), species: own }])
  entry = Entry { ..Entry.from_planting(squash(101)), species: typed }
  planting = entry.to_planting(garden, none) catch _ { return none }
  planting.species.name
}

test "a Latin name is the same species whatever marks are around it" {
  (genus, epithet) = known[each(0..known.size)]
  for before in marks + [""] {
    for after in marks + [""] {
      for rest in ["", " L.", " Early group"] {
        expect species_saved("{before}{genus} {epithet}{after}{rest}") == "{genus} {epithet}"
      }
    }
  }
}

test "text that has a known Latin name in it is that species, or is refused" {
  (genus, epithet) = known[each(0..known.size)]
  for lead in ["", "Maize ", "Early dwarf "] {
    for mark in marks + ["", "-", "."] {
      for typed in [
        "{lead}{mark}{genus} {epithet}",
        "{lead}{genus}{mark} {epithet}",
        "{lead}{genus} {mark}{epithet}",
        "{lead}{genus} {epithet}{mark}",
      ] {
        saved = species_saved(typed)
        expect saved is none or saved == "{genus} {epithet}"
      }
    }
  }
}

test "a file can't make a second species unnoticed by putting a mark in a name" {
  file = garden_file.write(garden_of([squash(100)]))
  for mark in marks + ["-", "."] {
    for marked in ["{mark}Zea mays", "Zea{mark} mays", "Zea {mark}mays", "Zea mays{mark}"] {
      opened = garden_file.open(file.replace(`"Cucurbita pepo"`, json.encode(marked)))
        else panic("it was refused")
      is_flagged = varieties.first_fault(opened) is not none
      expect is_flagged != (opened.plantings[1].species.name == "Zea mays")
      expect garden_file.open(garden_file.write(opened)) == opened
    }
  }
}

test "a name that differs only in its spaces is already in the garden" {
  name = each("Squash  100", "Squash\u{a0}100")
  entry = Entry { ..Entry.from_planting(squash(100)), name }
  expect entry.to_planting(garden_of([squash(100)]), none) fails Problem.name_taken
}
