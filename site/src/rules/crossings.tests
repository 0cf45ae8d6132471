import ./fixtures { garden_of, melon, squash }
import ./seed

test "each pair is warned of once, with the days that it shares" {
  garden = garden_of([squash(100), melon(100), squash(130), squash(115)], margin: 2)
  expect find(garden) == [
    Crossing { first: 1, second: 4, days: Span { first: 163, last: 171 } },
    Crossing { first: 3, second: 4, days: Span { first: 178, last: 186 } },
  ]
}

test "caging one of three leaves the other two crossing" {
  garden = garden_of([squash(100), squash(100, isolation: :caged(0)), squash(100)])
  expect find(garden).map(it => (it.first, it.second)) == [(1, 3)]
  expect garden.plantings.map((id, it) => seed.comes_true(garden, id, it)) == [false, true, false]
}

expect find(garden_of([])).is_empty()
