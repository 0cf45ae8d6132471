// A slow, plain account of a season, one day at a time, to compare with what the page says. It
// reads a garden's fields, and shares no code with the rules that it checks.
import ./rules/calendar { Day }
import ./rules/garden { Garden, Season }
import ./rules/planting { Days, Isolation, Margin, Planting, Timing }
import ./rules/species { Species }

// Everything is short and close together, so that plantings often meet, and jobs often share a day.
type ShortStage = Days where it <= 4
type NarrowMargin = Margin where it <= 2
type EarlyDay = Day where it <= 15

table Care  | isolation: Isolation {
  open      | :open
  also_open | :open
  cage_a    | :caged(0)
  cage_b    | :caged(1)
  picked    | :picked
}

// A short season can catch one planting at both ends, and a late one catches even a hardy crop.
table Climate | last_frost: Day | first_frost: Day {
  mild        | 3               | 16
  short       | 9               | 12
  late        | 33              | 40
}

const radish = "Raphanus sativus"

data Bed { is_corn: Bool, stages: [ShortStage; 3], sown: EarlyDay, care: Care, is_marked: Bool }

pub type SmallPlot { beds: [Bed; 6], margin: NarrowMargin, climate: Climate }

pub fn SmallPlot.garden(self) -> Garden {
  season = Season { last_frost: @climate.last_frost, first_frost: @climate.first_frost }
  var garden = Garden(season, @margin, 2)
  for number, bed in @beds {
    [to_flower, in_flower, to_ripen] = bed.stages
    latin = if bed.is_corn { "Zea mays" } else { radish }
    _ = garden.add(Planting {
      name: "Bed {number}",
      species: Species.named(latin) else panic("no species"),
      timing: Timing { to_flower, in_flower, to_ripen },
      sown: bed.sown,
      isolation: bed.care.isolation,
      is_already_sown: bed.is_marked,
    })
  }

  garden
}

const first_day = -5
const last_day = 35

fn would_flower(garden: Garden, planting: Planting, day: Int) -> Bool {
  for drift in -garden.margin..=garden.margin {
    days_open = day + drift - planting.sown - planting.timing.to_flower
    if 0 <= days_open < planting.timing.in_flower { return true }
  }

  false
}

fn share_pollen(garden: Garden, one: Planting, other: Planting) -> Bool {
  if one.name == other.name or one.species != other.species { return false }
  if one.isolation != :open or other.isolation != :open { return false }
  for day in first_day..=last_day {
    if would_flower(garden, one, day) and would_flower(garden, other, day) { return true }
  }

  false
}

fn ripens_on(planting: Planting, day: Int) -> Bool {
  Timing { to_flower, in_flower, to_ripen } = planting.timing
  day - planting.sown + 1 == to_flower + in_flower + to_ripen and planting.isolation != :picked
}

fn can_be_outdoors(garden: Garden, planting: Planting, day: Int) -> Bool {
  frosty_days_left = garden.season.last_frost - day + 1
  frosty_days_left <= if planting.species.name == radish { 4 * 7 } else { 0 }
}

fn is_too_early(garden: Garden, planting: Planting) -> Bool {
  first_flower = planting.sown + planting.timing.to_flower
  planting.isolation != :picked and not can_be_outdoors(garden, planting, first_flower)
}

fn jobs_on(garden: Garden, planting: Planting, day: Int) -> List<Text> {
  var jobs = List<Text>()
  if day == planting.sown and planting.is_already_sown {
    jobs.push("Already sown")
  } else if day == planting.sown {
    jobs.push(if can_be_outdoors(garden, planting, day) { "Sow" } else { "Sow under cover" })
  }

  flowers_today = would_flower(garden, planting, day)
  flowers_tomorrow = would_flower(garden, planting, day + 1)
  if planting.isolation is :caged(cage) and flowers_today {
    letter = if cage == 0 { "A" } else { "B" }
    if not would_flower(garden, planting, day - 1) { jobs.push("Put cage {letter} on at dawn") }
    if not flowers_tomorrow { jobs.push("Take cage {letter} off at dusk") }
  }

  is_last_chance = if flowers_today { day == planting.sown } else { flowers_tomorrow }
  if planting.isolation == :picked and day >= planting.sown and is_last_chance {
    jobs.push("Pick the last of it, before it blooms")
  }

  if ripens_on(planting, day) {
    jobs.push(
      if day > garden.season.first_frost {
        "Seed would be ripe now, but frost comes first"
      } else if is_too_early(garden, planting) {
        "Seed would be ripe now, but it flowered too early"
      } else if garden.plantings.any((_, other) => share_pollen(garden, planting, other)) {
        "Collect seed, and label it as possibly crossed"
      } else {
        "Collect seed"
      }
    )
  }

  jobs
}

pub fn job_sheet(garden: Garden) -> List<Text> {
  var rows = List<Text>()
  for day in first_day..=last_day {
    for _, planting in garden.plantings {
      for job in jobs_on(garden, planting, day) {
        rows.push("{garden.season.calendar.date(day)} {planting.name} {job}")
      }
    }
  }

  rows
}

pub fn warnings(garden: Garden) -> List<Text> {
  plantings = garden.plantings.values()
  var found = List<Text>()
  for planting in plantings {
    if is_too_early(garden, planting) { found.push("{planting.name} would flower too early") }
    for day in garden.season.first_frost + 1..=last_day {
      if ripens_on(planting, day) { found.push("{planting.name} won’t ripen before frost") }
    }
  }

  for row, one in plantings {
    for other in plantings[row + 1..] {
      if share_pollen(garden, one, other) { found.push("{one.name} can cross with {other.name}") }
    }
  }

  found
}

// A small plot is sown in January, so nothing in it is ever put off past the season's end.
pub fn days_sown_once_put_off(garden: Garden, from: Int, days: Int) -> Map<Int, Int> {
  var sown = Map<Int, Int>()
  for id, planting in garden.plantings { sown[id] = planting.sown }
  for day in from..=last_day {
    for id, planting in garden.plantings {
      if planting.sown == day and not planting.is_already_sown { sown[id] = day + days }
    }
  }

  sown
}
