// A slow, plain account of README.md's "How a plan is suggested", which tries every arrangement.
import random
import ./frost
import ./garden { CageCount, Garden, Id, Season }
import ./planting { Isolation, Margin, Planting, Timing }
import ./seed
import ./species { Species }

// The season is under three weeks long, so that there are few dates to try, and many ties.
type NarrowMargin = Margin where it <= 1
type FewCages = CageCount where it <= 2

// Generated numbers lean toward their ends, so the beds are drawn evenly from a seed.
pub type CrowdedPlot { seed: u32, margin: NarrowMargin, cages: FewCages }

pub fn CrowdedPlot.garden(self, latin_names: [Str]) -> Garden {
  var dice = random.new(@seed)
  season = Season { last_frost: 2, first_frost: 10 + dice.below(7) }
  var garden = Garden(season, @margin, @cages)
  for number, latin in latin_names {
    isolation: Isolation = match dice.below(12) {
      0 => :picked
      1 => :caged(0)
      else => :open
    }

    _ = garden.add(Planting {
      name: "Bed {number}",
      species: Species.named(latin) else panic("no species"),
      timing: Timing {
        to_flower: 1 + dice.below(4),
        in_flower: 1 + dice.below(4),
        to_ripen: 1 + dice.below(3),
      },
      sown: dice.below(9),
      isolation,
      is_already_sown: dice.below(6) == 0,
    })
  }

  garden
}

pub fn open_rows(garden: Garden, species: Species) -> List<Id> {
  garden.plantings.filter((_, it) => it.species == species and it.isolation == :open).keys()
}

fn is_true(garden: Garden, id: Id) -> Bool { seed.comes_true(garden, id, garden.plantings[id]) }

fn has_passed(garden: Garden, day: Int) -> Bool {
  garden.plantings.any((_, it) => it.is_already_sown and day < it.sown)
}

// Returns the garden as each thing that this planting may do would leave it.
fn options(garden: Garden, id: Id) -> List<Garden> {
  planting = garden.plantings[id]
  var found: List<Garden> = [garden]
  for day in frost.first_day_outdoors(garden.season, planting.species)..garden.season.first_frost {
    if planting.is_already_sown or has_passed(garden, day) or day == planting.sown { continue }
    var moved = garden
    moved.sow(id, day)
    if not moved.plantings[id].is_late(garden.season.first_frost) { found.push(moved) }
  }

  cage_goes_on = planting.sown + planting.timing.to_flower - garden.margin
  if has_passed(garden, cage_goes_on) { return found }
  for cage in 0..garden.cage_count {
    var caged = garden
    caged.isolate(id, :caged(cage))
    if caged != garden { return found + [caged] }
  }

  found
}

fn is_allowed(before: Garden, after: Garden) -> Bool {
  before.plantings.all((id, was) => {
    is_true(after, id) or (after.plantings[id] == was and not is_true(before, id))
  })
}

fn rank(before: Garden, after: Garden) -> (Int, Int, Int, Int, List<(Int, Bool)>) {
  ids = before.plantings.keys()
  distances = ids.map(id => (after.plantings[id].sown - before.plantings[id].sown).abs())
  (
    -ids.count(id => is_true(after, id)),
    ids.count(id => after.plantings[id].isolation != before.plantings[id].isolation),
    distances.count(days => days > 0),
    distances.sum(),
    after.plantings.map((_, it) => (Int(it.sown), it.isolation is :caged(_))),
  )
}

pub fn step(garden: Garden, species: Species) -> Garden {
  var arrangements: List<Garden> = [garden]
  for id in open_rows(garden, species) {
    arrangements = arrangements.flat_map(it => options(it, id))
  }

  arrangements.filter(it => is_allowed(garden, it)).min_by(it => rank(garden, it))
    else panic("changing nothing is allowed")
}

pub fn propose(garden: Garden) -> Garden {
  var after = garden, done = List<Species>()
  for _, planting in garden.plantings {
    if not done.has(planting.species) { after = step(after, planting.species) }
    done.push(planting.species)
  }

  if after == garden { garden } else { propose(after) }
}
