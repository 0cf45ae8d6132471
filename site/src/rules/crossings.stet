// Which plantings cross with which.
import ./garden { Garden, Id }
import ./planting { Planting, may_flower_on }
import ./span { Span }

// Two plantings that would cross, and the days on which they could.
pub data Crossing { first: Id, second: Id, days: Span }

pub fn Crossing.involves(self, id: Id) -> Bool { @first == id or @second == id }

spec fn is_real(garden: Garden, crossing: Crossing) -> Bool {
  first = garden.plantings.get(crossing.first) else return false
  second = garden.plantings.get(crossing.second) else return false
  margin = garden.margin
  crossing.first < crossing.second and first.crosses(second, margin) and every day: Int {
    crossing.days.has(day)
      == (may_flower_on(first, margin, day) and may_flower_on(second, margin, day))
  }
}

pub fn find(garden: Garden) -> List<Crossing> {
  // There are no false alarms, and each warning has just the days that the two share.
  claim every crossing in result { is_real(garden, crossing) }

  // No pair is missed.
  claim every id, planting in garden.plantings {
    every other_id, other in garden.plantings {
      if id < other_id and planting.crosses(other, garden.margin) {
        result.any(it => it.first == id and it.second == other_id)
      }
    }
  }

  // No pair is listed twice. `is_real` rules out its being listed the other way round.
  claim result.all_distinct(crossing => (crossing.first, crossing.second))

  margin = garden.margin
  var found = List<Crossing>()
  for first, planting in garden.plantings {
    invariant found.all_distinct(crossing => (crossing.first, crossing.second))

    spec earlier = found
    for second, other in garden.plantings {
      invariant every crossing in found {
        if crossing.first == first { not _rest.has(crossing.second) } else { earlier.has(crossing) }
      }

      if first < second and planting.crosses(other, margin) {
        days = planting.window(margin).shared_with(other.window(margin)) else panic("they overlap")
        found.push(Crossing { first, second, days })
      }
    }
  }

  found
}

// Whether `planting`, in the place of the one that has this id, would cross with no other.
pub spec fn is_kept_apart(garden: Garden, id: Id, planting: Planting) -> Bool {
  every other_id, other in garden.plantings {
    other_id == id or not planting.crosses(other, garden.margin)
  }
}

pub fn is_crossed(garden: Garden, id: Id, planting: Planting) -> Bool {
  garden.plantings.any(
    (other_id, other) => other_id != id and planting.crosses(other, garden.margin)
  )
}

// Returns the names of those that it would cross with.
pub fn partners(garden: Garden, id: Id, planting: Planting) -> List<Text> {
  claim result.is_empty() == is_kept_apart(garden, id, planting)

  garden.plantings
    .filter((other_id, other) => other_id != id and planting.crosses(other, garden.margin))
    .map((_, other) => other.name)
}
