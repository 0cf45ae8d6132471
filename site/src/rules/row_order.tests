import ./fixtures { garden_of, melon, squash }

test "a species stands where its first row was added, whatever the dates" {
  garden = garden_of([squash(120), melon(100), squash(90), melon(10)])
  expect species_in(garden).map(it => it.name) == ["Cucurbita pepo", "Cucumis melo"]
  expect ids_in(garden) == [1, 3, 2, 4]
}

expect ids_in(garden_of([])).is_empty()
