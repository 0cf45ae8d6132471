import ./fixtures { garden_of, marked, melon, squash }

test "a change to a planting that another tab has removed does nothing" {
  before = Change.remove(2).applied_to(garden_of([squash(100), melon(100)]))
  change =
    each(Change.sow(2, 50), :revise(2, melon(50)), :isolate(2, :picked), :mark(2, true), :remove(2))
  expect change.applied_to(before) == before
}

test "removing a planting leaves the rest in the order that decides who keeps a cage" {
  before =
    garden_of([melon(10), squash(100, isolation: :caged(0)), melon(124, isolation: :caged(0))])
  after = Change.set_margin(3).applied_to(Change.remove(1).applied_to(before))
  expect after.plantings.map((id, it) => (id, it.isolation)) == [(2, :caged(0)), (3, :open)]
}

test "a lost cage is reported with its reason, unless she asked for that" {
  before = garden_of([squash(100, isolation: :caged(1)), melon(124, isolation: :caged(1))])
  (change, expected) = each(
    (Change.sow(1, 104), ""),
    (:sow(1, 105), "Squash 100 busy"),
    (:set_margin(3), "Melon 124 busy"),
    (:set_cage_count(1), "Squash 100 gone, Melon 124 gone"),
    (:revise(1, squash(105, isolation: :caged(1))), "Squash 105 busy"),
    (:revise(1, squash(100)), ""),
    (:isolate(1, :open), ""),
    (:remove(1), ""),
    (:start_over(garden_of([squash(100)])), ""),
  )
  expect change.uncovers(before).map(it => "{it.variety} {it.reason.name}").join(", ") == expected
}

test "a planting that's already sown keeps its date, and takes any other change" {
  before = Change.mark(1, true).applied_to(garden_of([squash(100)]))
  (change, expected) = each(
    (Change.sow(1, 120), marked(squash(100))),
    (Change.revise(1, melon(120)), marked(Planting { ..melon(120), sown: 100 })),
    (Change.isolate(1, :caged(1)), marked(squash(100, isolation: :caged(1)))),
    (Change.isolate(1, :picked), marked(squash(100, isolation: :picked))),
    (Change.mark(1, false), squash(100)),
  )
  expect change.applied_to(before).plantings.values() == [expected]
}

test "a move that's refused doesn't cost a sown planting its cage" {
  before = garden_of([marked(squash(100, isolation: :caged(0))), melon(124, isolation: :caged(0))])
  change = each(Change.sow(1, 124), :revise(1, Planting { ..before.plantings[1], sown: 124 }))
  expect change.applied_to(before) == before and change.uncovers(before).is_empty()
}
