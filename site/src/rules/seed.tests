import ./fixtures { garden_of, melon, squash }
import ./planting { Isolation, Timing }

test "seed isn't counted as true if two relatives meet only within the margin" {
  (second_sowing, is_true) = each((125, false), (126, true))
  garden = garden_of([squash(100), squash(second_sowing)], margin: 3)
  expect garden.plantings.map((id, it) => comes_true(garden, id, it)) == [is_true, is_true]
}

test "neither a late planting nor a picked one gives true seed" {
  garden = garden_of([squash(181), melon(182), melon(10, isolation: :picked)])
  expect garden.plantings.map((id, it) => comes_true(garden, id, it)) == [true, false, false]
}

test "every trouble is listed, and the worst is the first of late, too early and crossed" {
  (isolation, sown, to_ripen, expected, worst) = each(
    (Isolation.open, 10, 300, "too_early late crossed", some(Trouble.late)),
    (:open, 10, 30, "too_early crossed", :too_early),
    (:open, 100, 30, "crossed", :crossed),
    (:caged(0), 100, 30, "", none),
    (:picked, 10, 300, "", none),
  )
  timing = Timing { ..squash(sown).timing, to_ripen }
  planting = Planting { ..squash(sown, isolation: isolation), timing }
  garden = garden_of([planting, squash(sown + 1)])
  expect troubles(garden, 1, planting).map(it => it.name).join(" ") == expected
  expect worst_trouble(garden, 1, planting) == worst
}
