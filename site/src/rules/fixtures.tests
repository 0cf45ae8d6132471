import ./calendar { Day }
import ./garden { Garden, Season }
import ./planting { Isolation, Margin, Planting, Timing }
import ./species { Species }

// Sown on day 100, it flowers from 150 to 169, and is ripe on 199.
pub fn squash(sown: Day, isolation: Isolation = :open) -> Planting {
  Planting {
    name: "Squash {sown}",
    species: Species.named("Cucurbita pepo") else panic("no species"),
    timing: Timing { to_flower: 50, in_flower: 20, to_ripen: 30 },
    sown,
    isolation,
  }
}

// It has the same timing as a squash, and another species.
pub fn melon(sown: Day, isolation: Isolation = :open) -> Planting {
  Planting {
    ..squash(sown, isolation: isolation),
    name: "Melon {sown}",
    species: Species.named("Cucumis melo") else panic("no species"),
  }
}

// The plantings get the ids 1, 2, 3 and so on. There are two cages, and frost comes on day 280.
pub fn garden_of(plantings: [Planting], margin: Margin = 0) -> Garden {
  var garden = Garden(Season { last_frost: 90, first_frost: 280 }, margin, 2)
  for planting in plantings { _ = garden.add(planting) }
  garden
}

pub fn marked(planting: Planting) -> Planting { Planting { ..planting, is_already_sown: true } }
