import ./fixtures { garden_of, squash }

test "a planting misses a frost by as many days as it would have to move" {
  season = garden_of([]).season
  expect [31, 40, 41].map(day => days_early(season, squash(day))) == [10, 1, none]
  expect [181, 182, 191].map(day => days_late(season, squash(day))) == [none, 1, 10]
}
