import ./fixtures { garden_of, melon, squash }

test "each pair is warned of once, with the days that it shares" {
  garden = garden_of([squash(100), melon(100), squash(130), squash(115)], margin: 2)
  expect find(garden) == [
    Crossing { first: 1, second: 4, days: Span { first: 163, last: 171 } },
    Crossing { first: 3, second: 4, days: Span { first: 178, last: 186 } },
  ]
}

test "caging one of three leaves the other two crossing" {
  garden = garden_of([squash(100), squash(100, isolation: :caged(0)), squash(100)])
  expect find(garden).map(it => (it.first, it.second)) == [(1, 3)]
  expect garden.plantings.map((id, it) => comes_true(garden, id, it)) == [false, true, false]
}

test "seed isn't counted as true if two relatives meet only within the margin" {
  (second_sowing, is_true) = each((125, false), (126, true))
  garden = garden_of([squash(100), squash(second_sowing)], margin: 3)
  expect garden.plantings.map((id, it) => comes_true(garden, id, it)) == [is_true, is_true]
}

test "neither a late planting nor a picked one gives true seed" {
  garden = garden_of([squash(181), melon(182), melon(10, isolation: :picked)])
  expect garden.plantings.map((id, it) => comes_true(garden, id, it)) == [true, false, false]
}

expect find(garden_of([])).is_empty()
