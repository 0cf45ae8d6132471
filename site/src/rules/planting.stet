// One variety in the garden, and the dates that follow from its sowing.
import json { Json }
import ./calendar { Day }
import ./span { Span }
import ./species { Species }

pub const max_margin = 21
pub const max_cages = 8

// How many days early flowering may come, and how many it may linger.
pub type Margin = Int where 0 <= it <= max_margin

// Cages are numbered from 0, and lettered from A on the page.
pub type Cage = Int where 0 <= it < max_cages

pub type Days = Int where 1 <= it <= 365, "Enter a whole number of days, from 1 to 365."

// The three stages follow one another, so `to_ripen` counts from the last day in flower.
pub data Timing { to_flower: Days, in_flower: Days, to_ripen: Days }

// A crop that's `picked` is harvested before it blooms, so it gives neither pollen nor seed.
pub type Isolation = open | caged(Cage) | picked

pub data Planting {
  name: Text,
  species: Species,
  timing: Timing,
  sown: Day,
  isolation: Isolation = :open,
  is_already_sown: Bool = false,
}

pub Timing is Json
pub Isolation is Json
pub Planting is Json

// The days on which it's expected to be in flower, unless it's picked first.
pub fn Planting.bloom(self) -> Span {
  claim result.first == @sown + @timing.to_flower
  claim result.last - result.first + 1 == @timing.in_flower

  @window(0)
}

// The days on which it may be in flower, with the margin at each end.
pub fn Planting.window(self, margin: Margin) -> Span {
  claim result.first + margin - @sown == @timing.to_flower
  claim result.last - result.first + 1 == @timing.in_flower + 2 * margin

  opens = @sown + @timing.to_flower
  Span { first: opens - margin, last: opens + @timing.in_flower - 1 + margin }
}

// The day on which its seed is ripe.
pub fn Planting.ripe(self) -> Int {
  claim result == ripe_day(self)

  @bloom().last + @timing.to_ripen
}

// The last day of the three stages, of which the day of sowing is the first.
pub spec fn ripe_day(planting: Planting) -> Int {
  timing = planting.timing
  planting.sown + timing.to_flower + timing.in_flower + timing.to_ripen - 1
}

// It has to be picked ahead of even an early bloom, but can't be picked before it's sown.
pub fn Planting.last_day_to_pick(self, margin: Margin) -> Int {
  max(@sown, @window(margin).first - 1)
}

// The days from its sowing until its seed is ripe, or until it's picked.
pub fn Planting.life(self, margin: Margin) -> Span {
  last = if @isolation == :picked { @last_day_to_pick(margin) } else { @ripe() }
  Span { first: @sown, last }
}

// Frost comes at night, so seed that's ripe on the day of the first frost is in time.
pub fn Planting.is_late(self, first_frost: Day) -> Bool {
  spec days_needed = @timing.to_flower + @timing.in_flower + @timing.to_ripen
  spec days_left = first_frost - @sown + 1
  claim result == (@isolation != :picked and days_needed > days_left)

  @isolation != :picked and @ripe() > first_frost
}

// The brief's "in flower, margin included", which shares no code with `window`.
pub spec fn may_flower_on(planting: Planting, margin: Margin, day: Int) -> Bool {
  age = day - planting.sown
  timing = planting.timing
  planting.isolation != :picked
    and timing.to_flower - margin <= age < timing.to_flower + timing.in_flower + margin
}

pub fn Planting.crosses(self, other: Planting, margin: Margin) -> Bool {
  spec are_uncaged = @isolation is not :caged(_) and other.isolation is not :caged(_)
  spec flower_together = any day: Int {
    may_flower_on(self, margin, day) and may_flower_on(other, margin, day)
  }

  claim result == (@species == other.species and are_uncaged and flower_together)

  @isolation == :open
    and other.isolation == :open
    and @species == other.species
    and @window(margin).overlaps(other.window(margin))
}

// Whether the two would need one cage on the same day. A cage stays on through the margin.
pub fn Planting.competes_with(self, other: Planting, margin: Margin) -> Bool {
  claim result
    == (@isolation is :caged(_) and @isolation == other.isolation and any day: Int {
      may_flower_on(self, margin, day) and may_flower_on(other, margin, day)
    })

  @isolation is :caged(_)
    and @isolation == other.isolation
    and @window(margin).overlaps(other.window(margin))
}
