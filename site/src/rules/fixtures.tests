import ./calendar { Day }
import ./planting { Isolation, Planting, Timing }
import ./species { Species }

// Sown on day 100, it flowers from 150 to 169, and is ripe on 199.
pub fn squash(sown: Day, isolation: Isolation = :open) -> Planting {
  Planting {
    name: "Squash {sown}",
    species: Species.named("Cucurbita pepo") else panic("no species"),
    timing: Timing { to_flower: 50, in_flower: 20, to_ripen: 30 },
    sown,
    isolation,
  }
}

// It has the same timing as a squash, and another species.
pub fn melon(sown: Day, isolation: Isolation = :open) -> Planting {
  Planting {
    ..squash(sown, isolation: isolation),
    name: "Melon {sown}",
    species: Species.named("Cucumis melo") else panic("no species"),
  }
}
