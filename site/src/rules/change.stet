// Everything that the grower can do to her plan. It's a value, so the page can show what a change
// would do while she's still dragging.
import ./calendar { Day }
import ./garden { CageCount, Garden, Id, Season }
import ./planting { Isolation, Margin, Planting }

pub type Change =
  | add(Planting)
  | revise(Id, Planting)
  | remove(Id)
  | sow(Id, Day)
  | isolate(Id, Isolation)
  | set_margin(Margin)
  | set_cage_count(CageCount)
  | set_season(Season)
  | start_over(Garden)

pub fn Change.applied_to(self, take garden: Garden) -> Garden {
  claim is_made(self, old garden, result)

  // The harm to avoid is that a planting which she had settled is moved or lost while she works on
  // something else. This covers any kind of change that's added later, too.
  claim every id, was in old garden.plantings {
    may_lose_cage = was.isolation is :caged(_) and self is :set_margin(_) | :set_cage_count(_)
    is_aimed_at(self, id)
      or result.plantings.get(id) == was
      or (may_lose_cage and result.plantings.get(id) == Planting { ..was, isolation: :open })
  }

  match self {
    :add(planting) => _ = garden.add(planting)
    :revise(id, planting) => garden.revise(id, planting)
    :remove(id) => garden.remove(id)
    :sow(id, day) => garden.sow(id, day)
    :isolate(id, isolation) => garden.isolate(id, isolation)
    :set_margin(margin) => garden.set_margin(margin)
    :set_cage_count(count) => garden.set_cage_count(count)
    :set_season(season) => garden.set_season(season)
    :start_over(other) => garden = other
  }

  garden
}

// Whether the change has done all that was asked, and no more.
spec fn is_made(change: Change, before: Garden, after: Garden) -> Bool {
  match change {
    :add(planting) => garden.is_added(before, after, planting)
    :revise(id, planting) => garden.is_revised(before, after, id, planting)
    :remove(id) => garden.is_removed(before, after, id)
    :sow(id, day) => garden.is_sown(before, after, id, day)
    :isolate(id, isolation) => garden.is_isolated(before, after, id, isolation)
    :set_margin(margin) => garden.is_margin_set(before, after, margin)
    :set_cage_count(count) => garden.is_cage_count_set(before, after, count)
    :set_season(season) => garden.is_season_set(before, after, season)
    :start_over(other) => identical(after, other)
  }
}

// Whether she meant this change for the planting that has this id.
spec fn is_aimed_at(change: Change, id: Id) -> Bool {
  match change {
    :revise(target, _) | :remove(target) | :sow(target, _) | :isolate(target, _) => target == id
    :start_over(_) => true
    else => false
  }
}

// Returns the plantings that would lose their cages without her having asked for that.
pub fn Change.uncovers(self, garden: Garden) -> List<Planting> {
  if self is :isolate(_, _) | :start_over(_) { return [] }
  after = @applied_to(garden)
  garden.plantings
    .filter((id, it) => it.isolation is :caged(_) and after.plantings.get(id)?.isolation == :open)
    .values()
}
