// Everything that the grower can do to her plan. It's a value, so the page can show what a change
// would do while she's still dragging.
import ./calendar { Day }
import ./garden { CageCount, Garden, Id, Season }
import ./planting { Isolation, Margin, Planting }

pub type Change =
  | add(Planting)
  | revise(Id, Planting)
  | remove(Id)
  | sow(Id, Day)
  | isolate(Id, Isolation)
  | set_margin(Margin)
  | set_cage_count(CageCount)
  | set_season(Season)
  | start_over(Garden)

pub fn Change.applied_to(self, take garden: Garden) -> Garden {
  match self {
    :add(planting) => _ = garden.add(planting)
    :revise(id, planting) => garden.revise(id, planting)
    :remove(id) => garden.remove(id)
    :sow(id, day) => garden.sow(id, day)
    :isolate(id, isolation) => garden.isolate(id, isolation)
    :set_margin(margin) => garden.set_margin(margin)
    :set_cage_count(count) => garden.set_cage_count(count)
    :set_season(season) => garden.set_season(season)
    :start_over(other) => garden = other
  }

  garden
}

// Returns the plantings that would lose their cages without her having asked for that.
pub fn Change.uncovers(self, garden: Garden) -> List<Planting> {
  if self is :isolate(_, _) | :start_over(_) { return [] }
  after = @applied_to(garden)
  garden.plantings
    .filter((id, it) => it.isolation is :caged(_) and after.plantings.get(id)?.isolation == :open)
    .values()
}
