// One step of a proposal, which finds the best arrangement of one species' open plantings.
//
// There are far too many to try. But what's left in the open falls into flowerings that don't
// overlap, so one pass through the season can keep the best way to fit in each set of rows.
import ./calendar { days_in_year }
import ./garden { Garden, Id }
import ./offers
import ./planting { Planting }
import ./seed
import ./span { Span }

// The work doubles with each planting.
pub const max_open = 8

// What becomes of one row. `shift` is how many days later it's sown.
pub data Fate { shift: Int = 0, is_caged: Bool = false }

data Cost { untrue: Int = 0, caged: Int = 0, moved: Int = 0, days_moved: Int = 0 }

// The lesser of two is the better, so the order of the fields in these three types is the rule.
data Arrangement { cost: Cost = Cost {}, fates: [Fate; max_open] = [Fate {}; max_open] }

Fate is Ordered
Cost is Ordered
Arrangement is Ordered

fn Cost.plus(self, other: Cost) -> Cost {
  Cost {
    untrue: @untrue + other.untrue,
    caged: @caged + other.caged,
    moved: @moved + other.moved,
    days_moved: @days_moved + other.days_moved,
  }
}

// Joins the arrangements of two sets of rows that have none in common.
fn Arrangement.plus(self, other: Arrangement) -> Arrangement {
  var fates = @fates
  for row, fate in other.fates {
    if fate != Fate {} { fates[row] = fate }
  }

  Arrangement { cost: @cost.plus(other.cost), fates }
}

// A set of rows, with a bit for each.
type Rows = Int

// Returns a fate for each of `ids`, which are all of one species' open plantings, in row order.
pub fn best(garden: Garden, ids: [Id]) -> List<Fate> {
  require ids.size <= max_open

  // Nothing beats this, and it saves most of the work of later rounds.
  if ids.all(id => seed.comes_true(garden, id, garden.plantings[id])) {
    return List.filled(ids.size, Fate {})
  }

  in_open = best_in_open(flowerings(garden, ids), ids.size)
  all_rows: Rows = (1 << ids.size) - 1
  found = cagings(garden, ids).map(it => it.arrangement.plus(in_open[all_rows ^ it.rows])).min()
    else panic("she can always cage nothing")
  found.fates[..ids.size]
}

// Some rows that can all be caged and come true, and the garden once they have been.
data Caging { rows: Rows, arrangement: Arrangement, garden: Garden }

fn cagings(garden: Garden, ids: [Id]) -> List<Caging> {
  var found: List<Caging> = [Caging { rows: 0, arrangement: Arrangement {}, garden }]
  for row, id in ids {
    planting = garden.plantings[id]
    if not seed.misses_both_frosts(garden, id, planting) { continue }
    for earlier in 0..found.size {
      :offered(cage) = offers.cage_for(found[earlier].garden, id, planting) else continue
      var caging = found[earlier]
      caging.rows |= 1 << row
      caging.arrangement.cost.caged += 1
      caging.arrangement.fates[row].is_caged = true
      caging.garden.isolate(id, :caged(cage))
      found.push(caging)
    }
  }

  found
}

// Days on which these rows flower in the open, and no others may.
data Flowering { rows: Rows, days: Span, arrangement: Arrangement }

// Returns every flowering that an arrangement could have, in the order that they end.
fn flowerings(garden: Garden, ids: [Id]) -> List<Flowering> {
  var found = List<Flowering>()
  for row, id in ids {
    planting = garden.plantings[id]

    // Any rows can stay where they are and share a flowering, at the cost of all their seed. If
    // some don't really cross, they also fit in flowerings of their own, which cost less.
    days = planting.window(garden.margin)
    for earlier in 0..found.size { found.push(found[earlier].shared_with(row, days)) }
    cost = Cost { untrue: if seed.misses_both_frosts(garden, id, planting) { 0 } else { 1 } }
    found.push(Flowering { rows: 1 << row, days, arrangement: Arrangement { cost } })
  }

  for row, id in ids { found.append(moves(garden, row, id)) }

  found.sorted_by(flowering => flowering.days.last)
}

fn Flowering.shared_with(self, row: Int, days: Span) -> Flowering {
  rows = @rows | (1 << row)
  Flowering {
    rows,
    days: Span { first: min(@days.first, days.first), last: max(@days.last, days.last) },
    arrangement: Arrangement { cost: Cost { untrue: rows.count_ones() } },
  }
}

// A planting that moves has to come true, so it never shares its flowering, and spoils no other's
// seed.
fn moves(garden: Garden, row: Int, id: Id) -> List<Flowering> {
  planting = garden.plantings[id]
  if planting.is_already_sown { return [] }
  var found = List<Flowering>()
  for day in offers.first_day_offered(garden, planting.species)..days_in_year {
    moved = Planting { ..planting, sown: day }
    shift = day - planting.sown
    if shift == 0 or not seed.misses_both_frosts(garden, id, moved) { continue }
    var arrangement = Arrangement { cost: Cost { moved: 1, days_moved: shift.abs() } }
    arrangement.fates[row].shift = shift
    found.push(Flowering { rows: 1 << row, days: moved.window(garden.margin), arrangement })
  }

  found
}

// The best arrangement of some rows among those whose last flowering is over by `last_day`.
data Record { last_day: Int, arrangement: Arrangement }

// Returns, for each set of rows, its best arrangement if the others were out of the way.
fn best_in_open(flowerings_by_end: [Flowering], row_count: Int) -> List<Arrangement> {
  var records = List.filled(1 << row_count, List<Record>())
  records[0].push(Record { last_day: Int.min_value(), arrangement: Arrangement {} })
  for flowering in flowerings_by_end {
    for rows in 0..records.size {
      if rows & flowering.rows != 0 { continue }
      in_time = records[rows].partition_point(it => it.last_day < flowering.days.first)
      if in_time == 0 { continue }
      arrangement = records[rows][in_time - 1].arrangement.plus(flowering.arrangement)
      edit so_far = records[rows | flowering.rows]
      if so_far.last() is some(latest) and latest.arrangement <= arrangement { continue }
      so_far.push(Record { last_day: flowering.days.last, arrangement })
    }
  }

  records.map(it => it.last()?.arrangement else panic("any rows can stay as they are"))
}
