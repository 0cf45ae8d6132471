import ./crossings

test "the sample's squashes cross, and so do its corns" {
  expect crossings.find(new_garden()).map(it => (it.first, it.second)) == [(1, 2), (4, 5)]
}

test "two of the sample's plantings take turns in one cage" {
  expect new_garden().plantings.count((_, it) => it.isolation == :caged(0)) == 2
}
