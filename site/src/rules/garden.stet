// The whole plan. Other files can read it, but can change it only through the functions here, each
// of which has to keep the type's claims true.
import json { Json }
import ./calendar { Calendar, Day }
import ./planting { Isolation, Margin, Planting, max_cages }
import ./putting_off { PutOff }

pub type Id = Int
pub type CageCount = Int where 0 <= it <= max_cages

// `last_frost` is in spring, and `first_frost` in autumn.
pub data Season { last_frost: Day, first_frost: Day, calendar: Calendar = :northern }
  where last_frost < first_frost

pub type Garden {
  pub readonly season: Season,
  pub readonly margin: Margin,
  pub readonly cage_count: CageCount,
  pub readonly plantings: Map<Id, Planting>,
  next_id: Id,
}
  // A cage never covers two plantings at once.
  // allow(slow-guard): A garden has a few dozen plantings.
  claim every id, planting in @plantings {
    every other_id, other in @plantings {
      id == other_id or not planting.competes_with(other, @margin)
    }
  }
  // Nothing relies on a cage that the grower doesn't own.
  claim every _, planting in @plantings { is_owned(planting.isolation, @cage_count) }
  claim every id, _ in @plantings { id < @next_id }

pub Season is Json
pub Garden is Json

pub fn Garden.new(season: Season, margin: Margin, cage_count: CageCount) -> Garden {
  claim result.season == season and result.margin == margin and result.cage_count == cage_count
  claim result.plantings.is_empty()

  Garden { season, margin, cage_count, plantings: Map(), next_id: 1 }
}

// No grower could use up half of the ids, but a damaged file can say that she has, and then adding
// a planting could overflow.
pub fn Garden.has_ids_to_spare(self) -> Bool { @next_id <= Int.max_value() / 2 }

// Whether the two differ only in their ids, which she never sees. Adding a variety and removing it
// again uses one up.
pub fn Garden.is_same_plan(self, other: Garden) -> Bool {
  @season == other.season
    and @margin == other.margin
    and @cage_count == other.cage_count
    and @plantings.values() == other.plantings.values()
}

fn is_owned(isolation: Isolation, cage_count: CageCount) -> Bool {
  if isolation is :caged(cage) { cage < cage_count } else { true }
}

// Whether `planting` could take the place of the one that has this id, and keep any cage it has.
pub fn Garden.has_room(self, id: Id, planting: Planting) -> Bool {
  // A cage is refused only if she doesn't own it, or if another planting needs it on the same day.
  claim result
    == if planting.isolation is :caged(cage) {
      cage < @cage_count and every other_id, other in @plantings {
        other_id == id or not planting.competes_with(other, @margin)
      }
    } else {
      true
    }

  is_owned(planting.isolation, @cage_count) and not has_rival(@plantings, id, planting, @margin)
}

fn has_rival(plantings: Map<Id, Planting>, id: Id, planting: Planting, margin: Margin) -> Bool {
  plantings.any((other_id, other) => other_id != id and planting.competes_with(other, margin))
}

// Returns the names of those that need this planting's cage on a day when it does.
pub fn Garden.rivals(self, id: Id, planting: Planting) -> List<Text> {
  @plantings
    .filter((other_id, other) => other_id != id and planting.competes_with(other, @margin))
    .map((_, other) => other.name)
}

// Returns `planting` as the garden would hold it. If its cage is busy it goes without, since the
// planting that's already there mustn't be disturbed.
pub fn Garden.fitted(self, id: Id, planting: Planting) -> Planting {
  claim result == Planting { ..planting, isolation: result.isolation }
  claim result.isolation == if @has_room(id, planting) { planting.isolation } else { :open }

  if @has_room(id, planting) { planting } else { Planting { ..planting, isolation: :open } }
}

// Whether nothing differs between two gardens but the planting that has this id.
spec fn differ_only_in(before: Garden, after: Garden, id: Id) -> Bool {
  before.season == after.season
    and before.margin == after.margin
    and before.cage_count == after.cage_count
    and every other: Id {
      other == id or before.plantings.get(other) == after.plantings.get(other)
    }
}

// Whether two gardens list the same plantings in the same order, which is the order of adding.
spec fn have_same_rows(before: Garden, after: Garden) -> Bool {
  after.plantings.keys() == before.plantings.keys()
}

// What each function below has to do is in a spec function, so that `Change.applied_to` can claim
// it too.
pub fn Garden.add(edit self, planting: Planting) -> Id {
  claim is_added(old self, self, planting) and @plantings.keys().last() == result

  id = @next_id
  @plantings[id] = @fitted(id, planting)
  @next_id += 1
  id
}

pub spec fn is_added(before: Garden, after: Garden, planting: Planting) -> Bool {
  id = after.plantings.keys().last() else return false
  after.plantings.keys() == before.plantings.keys() + [id]
    and not before.plantings.has(id)
    and differ_only_in(before, after, id)
    and after.plantings.get(id) == before.fitted(id, planting)
}

// This and the functions below do nothing to a planting that has gone, as another tab may remove
// one at any time.
pub fn Garden.revise(edit self, id: Id, planting: Planting) {
  claim is_revised(old self, self, id, planting)

  was = @plantings.get(id) else return
  sown = if was.is_already_sown { was.sown } else { planting.sown }
  @plantings[id] = @fitted(id, Planting { ..planting, sown, is_already_sown: was.is_already_sown })
}

// A revision neither marks nor unmarks a planting, and one that's already sown keeps its date.
pub spec fn is_revised(before: Garden, after: Garden, id: Id, planting: Planting) -> Bool {
  was = before.plantings.get(id) else return identical(after, before)
  revised = if was.is_already_sown {
    Planting { ..planting, is_already_sown: true, sown: was.sown }
  } else {
    Planting { ..planting, is_already_sown: false }
  }

  have_same_rows(before, after)
    and differ_only_in(before, after, id)
    and after.plantings.get(id) == before.fitted(id, revised)
}

pub fn Garden.remove(edit self, id: Id) {
  claim is_removed(old self, self, id)

  @plantings.retain((other_id, _) => other_id != id)
}

pub spec fn is_removed(before: Garden, after: Garden, id: Id) -> Bool {
  after.plantings.keys() == before.plantings.keys().filter(other => other != id)
    and not after.plantings.has(id)
    and differ_only_in(before, after, id)
}

pub fn Garden.sow(edit self, id: Id, day: Day) {
  claim is_moved(old self, self, id, day)

  planting = @plantings.get(id) else return
  @revise(id, Planting { ..planting, sown: day })
}

// Moving one planting never shifts another, and never takes another's cage. It lands on the day
// that was asked for, unless it's already sown, and loses its cage only if that's busy.
pub spec fn is_moved(before: Garden, after: Garden, id: Id, day: Day) -> Bool {
  was = before.plantings.get(id) else return identical(after, before)
  moved = if was.is_already_sown { was } else { Planting { ..was, sown: day } }
  isolation = if before.has_room(id, moved) { was.isolation } else { :open }
  have_same_rows(before, after)
    and differ_only_in(before, after, id)
    and after.plantings.get(id) == Planting { ..moved, isolation }
}

// They all move at once. If they went one by one, two that take turns in a cage could clash on the
// way.
pub fn Garden.put_off(edit self, asked: PutOff) {
  claim is_put_off(old self, self, asked)

  // The harm to avoid is a date that she didn't ask for, as when one wraps round to midwinter, or
  // any change to what a variety is.
  claim every id, was in old @plantings {
    @plantings.get(id) is some(now)
      and (now == was or (was.sown >= asked.from and now.sown - was.sown == asked.days))
      and now == Planting { ..was, sown: now.sown, isolation: now.isolation }
  }

  if @plantings.any((_, it) => asked.overruns(it)) { return }
  var moved = Map<Id, Planting>()
  for row in 0..@plantings.size {
    invariant moved.keys() == @plantings.keys()[..row]
    invariant every id, now in moved { now == @once_put_off(@plantings[id], asked) }

    moved[@plantings.key_at(row)] = @once_put_off(@plantings.value_at(row), asked)
  }

  @plantings = moved
}

// Returns `planting` as putting off would leave it.
fn Garden.once_put_off(self, planting: Planting, asked: PutOff) -> Planting {
  require not asked.overruns(planting)
  claim result == if asked.moves(planting) { put_off_in(self, planting, asked) } else { planting }

  if not asked.moves(planting) { return planting }
  moved = Planting { ..planting, sown: planting.sown + asked.days }
  is_busy = @plantings.any((_, it) => not asked.moves(it) and moved.competes_with(it, @margin))
  if is_busy { Planting { ..moved, isolation: :open } } else { moved }
}

// If one sowing would leave the season, none moves. Otherwise each that's put off goes exactly that
// many days later, and loses its cage only to a planting that stays and needs it then.
pub spec fn is_put_off(before: Garden, after: Garden, asked: PutOff) -> Bool {
  if any _, was in before.plantings { asked.overruns(was) } { return identical(after, before) }
  after.season == before.season
    and after.margin == before.margin
    and after.cage_count == before.cage_count
    and have_same_rows(before, after)
    and every id, was in before.plantings {
      after.plantings.get(id) == if asked.moves(was) { put_off_in(before, was, asked) } else { was }
    }
}

spec fn put_off_in(before: Garden, was: Planting, asked: PutOff) -> Planting? {
  moved = Planting { ..was, sown: try Day.of(was.sown + asked.days) }
  is_crowded_out = any _, other in before.plantings {
    not asked.moves(other) and moved.competes_with(other, before.margin)
  }

  if is_crowded_out { Planting { ..moved, isolation: :open } } else { moved }
}

pub fn Garden.mark(edit self, id: Id, is_already_sown: Bool) {
  claim is_marked(old self, self, id, is_already_sown)

  planting = @plantings.get(id) else return
  @plantings[id] = Planting { ..planting, is_already_sown }
}

pub spec fn is_marked(before: Garden, after: Garden, id: Id, is_already_sown: Bool) -> Bool {
  was = before.plantings.get(id) else return identical(after, before)
  have_same_rows(before, after)
    and differ_only_in(before, after, id)
    and after.plantings.get(id) == Planting { ..was, is_already_sown }
}

pub fn Garden.isolate(edit self, id: Id, isolation: Isolation) {
  claim is_isolated(old self, self, id, isolation)

  planting = @plantings.get(id) else return
  isolated = Planting { ..planting, isolation }
  if @has_room(id, isolated) { @plantings[id] = isolated }
}

// Asking for a cage that's busy changes nothing.
pub spec fn is_isolated(before: Garden, after: Garden, id: Id, isolation: Isolation) -> Bool {
  was = before.plantings.get(id) else return identical(after, before)
  wanted = Planting { ..was, isolation }
  have_same_rows(before, after)
    and differ_only_in(before, after, id)
    and after.plantings.get(id) == if before.has_room(id, wanted) { wanted } else { was }
}

// A wider margin can make two plantings need the cage that they took turns in. The one that was
// added first keeps it.
pub fn Garden.set_margin(edit self, margin: Margin) {
  claim is_margin_set(old self, self, margin)

  var kept = Map<Id, Planting>()
  for row in 0..@plantings.size {
    invariant kept.keys() == @plantings.keys()[..row]
    invariant every done in 0..row {
      yields_only_to_earlier(kept, done, @plantings.value_at(done), margin)
    }

    (id, planting) = (@plantings.key_at(row), @plantings.value_at(row))
    isolation = if has_rival(kept, id, planting, margin) { :open } else { planting.isolation }
    kept[id] = Planting { ..planting, isolation }
  }

  @plantings = kept
  @margin = margin
}

pub spec fn is_margin_set(before: Garden, after: Garden, margin: Margin) -> Bool {
  after.margin == margin
    and after.season == before.season
    and after.cage_count == before.cage_count
    and have_same_rows(before, after)
    and every row in 0..before.plantings.size {
      yields_only_to_earlier(after.plantings, row, before.plantings.value_at(row), margin)
    }
}

// Whether this row is as it was, except that it's in the open exactly if an earlier row still has
// its cage on a day when it needs it.
spec fn yields_only_to_earlier(
  rows: Map<Id, Planting>,
  row: Int,
  was: Planting,
  margin: Margin,
) -> Bool {
  is_crowded_out = any earlier in 0..row { was.competes_with(rows.value_at(earlier), margin) }
  rows.value_at(row) == if is_crowded_out { Planting { ..was, isolation: :open } } else { was }
}

// The last cages are the ones to go, and whatever they covered is left in the open.
pub fn Garden.set_cage_count(edit self, count: CageCount) {
  claim is_cage_count_set(old self, self, count)

  for _, edit planting in @plantings {
    if not is_owned(planting.isolation, count) { planting.isolation = :open }
  }

  @cage_count = count
}

pub spec fn is_cage_count_set(before: Garden, after: Garden, count: CageCount) -> Bool {
  after.cage_count == count
    and after.season == before.season
    and after.margin == before.margin
    and have_same_rows(before, after)
    and every id, was in before.plantings {
      is_gone = was.isolation is :caged(cage) and cage >= count
      after.plantings.get(id) == if is_gone { Planting { ..was, isolation: :open } } else { was }
    }
}

pub fn Garden.set_season(edit self, season: Season) {
  claim is_season_set(old self, self, season)

  @season = season
}

pub spec fn is_season_set(before: Garden, after: Garden, season: Season) -> Bool {
  identical(after, Garden { ..before, season })
}
