import ./fixtures { garden_of, melon, squash }

fn safe_ends(garden: Garden) -> List<(Int, Int)> {
  safe_spans(garden, 1).map(span => (span.first, span.last))
}

test "a variety on its own can be sown whenever neither frost would catch it" {
  expect safe_ends(garden_of([squash(10), melon(100)])) == [(41, 181)]
}

test "a relative's flowering, with the margin, makes a gap in the dates" {
  expect safe_ends(garden_of([squash(10), squash(100)])) == [(41, 80), (120, 181)]
  expect safe_ends(garden_of([squash(10), squash(100)], margin: 3)) == [(41, 74), (126, 181)]
}

test "a caged variety is unsafe only where it would lose its cage and then cross" {
  garden =
    garden_of([squash(10, isolation: :caged(0)), squash(100), melon(110, isolation: :caged(0))])
  expect safe_ends(garden) == [(41, 90), (120, 181)]
}

test "a picked crop ripens no seed, so it has no safe dates" {
  expect safe_ends(garden_of([squash(10, isolation: :picked)])).is_empty()
}

expect runs([true, false, true, true]) == [Span { first: 0, last: 0 }, Span { first: 2, last: 3 }]
