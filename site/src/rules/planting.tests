import ./fixtures { melon, squash }

test "the stages follow one another from the sowing" {
  expect squash(100).bloom() == Span { first: 150, last: 169 }
  expect squash(100).window(3) == Span { first: 147, last: 172 }
  expect squash(100).ripe() == 199
}

test "one shared day in flower is enough to cross" {
  expect squash(100).crosses(squash(119), 0)
  expect not squash(100).crosses(squash(120), 0)
}

test "the margin lets one linger while the other comes early" {
  expect squash(100).crosses(squash(125), 3)
  expect not squash(100).crosses(squash(126), 3)
}

test "another species, a cage or an early picking prevents a cross" {
  other = each(melon(100), squash(100, isolation: :caged(0)), squash(100, isolation: :picked))
  expect not squash(100).crosses(other, 5) and not other.crosses(squash(100), 5)
}

test "seed that's ripe on the day of the frost is in time" {
  expect not squash(100).is_late(199)
  expect squash(100).is_late(198)
  expect squash(100, isolation: :caged(0)).is_late(198)
  expect not squash(100, isolation: :picked).is_late(198)
}
