// Everything that the grower can do to her plan. It's a value, so the page can show what a change
// would do while she's still dragging.
import ./calendar { Day }
import ./garden { CageCount, Garden, Id, Season }
import ./planting { Cage, Isolation, Margin, Planting }
import ./proposal { Proposal }
import ./putting_off { PutOff }
import ./varieties

pub type Change =
  | add(Planting)
  | revise(Id, Planting)
  | remove(Id)
  | sow(Id, Day)
  | put_off(PutOff)
  | mark(Id, is_already_sown: Bool)
  | isolate(Id, Isolation)
  | set_margin(Margin)
  | set_cage_count(CageCount)
  | set_season(Season)
  | accept(Proposal)
  | start_over(Garden)

pub fn Change.applied_to(self, take garden: Garden) -> Garden {
  claim is_made(self, old garden, result)

  // The harm to avoid is that a planting which she had settled is moved or lost while she works on
  // something else. This covers any kind of change that's added later, too.
  claim every id, was in old garden.plantings {
    may_lose_cage = was.isolation is :caged(_) and self is :set_margin(_) | :set_cage_count(_)
    is_aimed_at(self, id, was)
      or result.plantings.get(id) == was
      or (may_lose_cage and result.plantings.get(id) == Planting { ..was, isolation: :open })
  }

  // Another is that the plan gives a new date to a crop that's in the ground.
  claim every id, was in old garden.plantings {
    is_gone = self == :remove(id) or self is :start_over(_)
    if was.is_already_sown and not is_gone { result.plantings.get(id)?.sown == was.sown }
  }

  match self {
    :add(planting) => _ = garden.add(planting)
    :revise(id, planting) => garden.revise(id, planting)
    :remove(id) => garden.remove(id)
    :sow(id, day) => garden.sow(id, day)
    :put_off(asked) => garden.put_off(asked)
    :mark(id, is_already_sown) => garden.mark(id, is_already_sown)
    :isolate(id, isolation) => garden.isolate(id, isolation)
    :set_margin(margin) => garden.set_margin(margin)
    :set_cage_count(count) => garden.set_cage_count(count)
    :set_season(season) => garden.set_season(season)
    :accept(proposal) => if proposal.is_for(garden) { garden = proposal.after }
    :start_over(other) => garden = other
  }

  garden
}

// Whether the change has done all that was asked, and no more.
spec fn is_made(change: Change, before: Garden, after: Garden) -> Bool {
  match change {
    :add(planting) => garden.is_added(before, after, planting)
    :revise(id, planting) => garden.is_revised(before, after, id, planting)
    :remove(id) => garden.is_removed(before, after, id)
    :sow(id, day) => garden.is_moved(before, after, id, day)
    :put_off(asked) => garden.is_put_off(before, after, asked)
    :mark(id, is_already_sown) => garden.is_marked(before, after, id, is_already_sown)
    :isolate(id, isolation) => garden.is_isolated(before, after, id, isolation)
    :set_margin(margin) => garden.is_margin_set(before, after, margin)
    :set_cage_count(count) => garden.is_cage_count_set(before, after, count)
    :set_season(season) => garden.is_season_set(before, after, season)
    :accept(proposal) =>
      identical(after, if proposal.is_for(before) { proposal.after } else { before })
    :start_over(other) => identical(after, other)
  }
}

// Whether she meant this change for the planting that has this id.
spec fn is_aimed_at(change: Change, id: Id, was: Planting) -> Bool {
  match change {
    :revise(target, _) | :remove(target) | :sow(target, _) | :isolate(target, _) => target == id
    :mark(target, _) => target == id
    :put_off(asked) => was.sown >= asked.from and not was.is_already_sown
    :accept(proposal) => proposal.after.plantings.get(id) != proposal.before.plantings.get(id)
    :start_over(_) => true
    else => false
  }
}

// The rows stay sound through any change, so long as what comes from the form or a file is sound.
// `Entry.to_planting` claims that of the form. A file that isn't gets the banner.
pub proof fn rows_stay_sound(change: Change, before: Garden, after: Garden) {
  require is_made(change, before, after) and varieties.are_sound(before)
  require match change {
    :add(planting) => varieties.is_sound_row(before, none, planting)
    :revise(id, planting) => varieties.is_sound_row(before, id, planting)
    :start_over(other) => varieties.are_sound(other)
    else => true
  }

  claim varieties.are_sound(after)
}

// A cage is `busy` if another planting needs it, and `gone` if she no longer owns it.
pub type Reason = busy | gone

pub data LostCage { planting: Id, variety: Text, cage: Cage, reason: Reason }

// Returns the cages that plantings would lose without her having asked for that.
pub fn Change.uncovers(self, before: Garden) -> List<LostCage> {
  spec changed = @applied_to(before)
  claim every lost in result { is_true(lost, self, before, changed) }
  claim result.all_distinct(lost => lost.planting)

  // The harm to avoid is that she goes on trusting a cage that's no longer there.
  claim every id, was in before.plantings {
    if cage_counted_on(self, id, was) is some(cage) {
      changed.plantings.get(id)?.isolation == :caged(cage)
        or result.any(lost => lost.planting == id)
    }
  }

  after = @applied_to(before)
  if self is :isolate(_, _) | :mark(_, _) | :accept(_) | :start_over(_) { return [] }
  var found = List<LostCage>()
  for id, was in before.plantings {
    planting = if self is :revise(edited, revised) and edited == id { revised } else { was }
    :caged(cage) = planting.isolation else continue
    if after.plantings.get(id)?.isolation != :open { continue }
    reason: Reason = if cage < after.cage_count { :busy } else { :gone }
    found.push(LostCage { planting: id, variety: planting.name, cage, reason })
  }

  found
}

// The cage that she would expect this planting to be in after the change. `is_isolated` covers one
// that she chooses by hand, which is either given or refused.
spec fn cage_counted_on(change: Change, id: Id, was: Planting) -> Cage? {
  expected = match change {
    :revise(target, planting) if target == id => planting.isolation
    :isolate(target, _) | :remove(target) if target == id => return none
    :start_over(_) => return none
    else => was.isolation
  }

  if expected is :caged(cage) { cage } else { none }
}

// Whether the planting really has lost that cage unasked, and for that reason.
spec fn is_true(lost: LostCage, change: Change, before: Garden, after: Garden) -> Bool {
  was = before.plantings.get(lost.planting) else return false
  now = after.plantings.get(lost.planting) else return false
  still_caged = Planting { ..now, isolation: :caged(lost.cage) }
  is_explained = match lost.reason {
    :gone => lost.cage >= after.cage_count
    :busy => any _, other in after.plantings { still_caged.competes_with(other, after.margin) }
  }

  cage_counted_on(change, lost.planting, was) == lost.cage
    and now.isolation == :open
    and lost.variety == now.name
    and is_explained
}
