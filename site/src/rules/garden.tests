import ./fixtures { garden_of, melon, squash }

fn isolations(garden: Garden) -> List<Isolation> { garden.plantings.map((_, it) => it.isolation) }

// The squash is in cage A from day 150 to 169, and the melon from 174 to 193.
fn taking_turns() -> Garden {
  garden_of([squash(100, isolation: :caged(0)), melon(124, isolation: :caged(0))])
}

test "a cage can go to another planting on the day after it comes off" {
  var garden = taking_turns()
  garden.sow(2, 120)
  expect isolations(garden) == [:caged(0), :caged(0)]
}

test "a planting that's moved into another's turn gives up the cage" {
  var garden = taking_turns()
  garden.sow(1, 105)
  expect isolations(garden) == [:open, :caged(0)]
  expect garden.plantings.map((_, it) => it.sown) == [105, 124]
}

test "a cage that's busy, or isn't owned, is refused" {
  var garden = garden_of([squash(100, isolation: :caged(0)), melon(119, isolation: :picked)])
  garden.isolate(2, :caged(0))
  garden.isolate(2, :caged(2))
  expect isolations(garden) == [:caged(0), :picked]
  garden.isolate(2, :caged(1))
  expect isolations(garden) == [:caged(0), :caged(1)]
}

test "a wider margin takes the cage from the later addition" {
  var garden = taking_turns()
  garden.set_margin(2)
  expect isolations(garden) == [:caged(0), :caged(0)]
  garden.set_margin(3)
  expect isolations(garden) == [:caged(0), :open]
}

test "the earlier addition keeps the cage, even if it flowers later" {
  var garden = garden_of([melon(124, isolation: :caged(0)), squash(100, isolation: :caged(0))])
  garden.set_margin(3)
  expect isolations(garden) == [:caged(0), :open]
}

test "a planting that has lost its cage to the margin doesn't crowd out the next" {
  var garden = taking_turns()
  _ = garden.add(squash(148, isolation: :caged(0)))
  garden.set_margin(3)
  expect isolations(garden) == [:caged(0), :open, :caged(0)]
}

test "giving a cage away uncovers only what was in it" {
  var garden = garden_of([squash(100, isolation: :caged(0)), melon(100, isolation: :caged(1))])
  garden.set_cage_count(1)
  expect isolations(garden) == [:caged(0), :open]
}

test "a planting that has been removed stays away, and its id isn't used again" {
  var garden = taking_turns()
  garden.remove(2)
  garden.revise(2, melon(10))
  expect garden.add(melon(20)) == 3
  expect garden.plantings.keys() == [1, 3]
}

test "a saved garden reads back, unless a cage in it covers two plantings" {
  saved = json.encode(taking_turns())
  expect json.try_decode<Garden>(saved) == taking_turns()
  expect json.try_decode<Garden>(saved.replace(`"sown":124`, `"sown":119`)) is none
  expect json.try_decode<Garden>(saved.replace(`"cage_count":2`, `"cage_count":0`)) is none
}
