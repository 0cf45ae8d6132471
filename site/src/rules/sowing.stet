// The sowing dates that the page shades for the variety that's selected.
import ./calendar { Day, days_in_year }
import ./frost
import ./garden { Garden, Id }
import ./planting { Planting }
import ./seed
import ./span { Span }

pub fn is_safe(garden: Garden, id: Id, day: Day) -> Bool {
  planting = garden.plantings.get(id) else return false
  if planting.is_already_sown { return false }
  seed.comes_true(garden, id, garden.fitted(id, Planting { ..planting, sown: day }))
}

// Returns the safe days, joined into runs.
pub fn safe_spans(garden: Garden, id: Id) -> List<Span> {
  claim every day in 0..days_in_year {
    result.any(span => span.has(day)) == is_safe(garden, id, day)
  }

  // The figure may show months of another year, in which nothing can be sown.
  claim every span in result { 0 <= span.first and span.last < days_in_year }

  runs(List.filled_by(days_in_year, day => is_safe(garden, id, day)))
}

fn runs(flags: [Bool]) -> List<Span> {
  claim every day in 0..flags.size { result.any(span => span.has(day)) == flags[day] }
  claim every span in result { 0 <= span.first and span.last < flags.size }

  var spans = List<Span>(), first = 0
  for day, flag in flags {
    invariant 0 <= first <= day and (first == day or flags.get(day) == true)
    invariant every span in spans { 0 <= span.first and span.last < first }
    invariant every done in 0..first { spans.any(span => span.has(done)) == flags[done] }
    invariant every pending in first..day { flags[pending] }

    if not flag {
      first = day + 1
    } else if flags.get(day + 1) != true {
      spans.push(Span { first, last: day })
      first = day + 1
    }
  }

  spans
}

fn after_sowing(take garden: Garden, id: Id, day: Day) -> Garden {
  garden.sow(id, day)
  garden
}

// A day is shaded exactly if making the move would leave the planting with no crossing, no flower
// in the spring frost, and seed that's ripe by the autumn one. One that's already sown can't move.
pub proof fn shading_foretells_the_move(garden: Garden, id: Id, day: Day) {
  spec after = after_sowing(garden, id, day)
  claim if after.plantings.get(id) is some(moved) {
    is_apart = every other_id, other in after.plantings {
      other_id == id or not moved.crosses(other, after.margin)
    }

    ripens = moved.isolation != :picked and moved.ripe() <= after.season.first_frost
    comes_true = is_apart and ripens and not frost.flowers_in_frost(after.season, moved)
    is_safe(garden, id, day) == (comes_true and not moved.is_already_sown)
  }
}
