import ./entry { Entry }
import ./fixtures { garden_of, melon, squash }

const gaps: List<Text> = [" ", "  ", "     ", "\u{a0}", " \u{2009}", "\t"]

test "two rows are one variety exactly if their words match, however those are spaced" (
  draws: [u8; 4],
  is_same: Bool,
) {
  gap = draws.map(draw => gaps[draw % gaps.size])
  last_word = if is_same { "squash" } else { "melon" }
  first = Planting { ..squash(100), name: "Red{gap[0]}Kuri{gap[1]}squash" }
  second = Planting { ..melon(100), name: "Red{gap[2]}Kuri{gap[3]}{last_word}" }
  expect (first_fault(garden_of([first, second]))?.problem == :name_taken) == is_same

  typed = Entry.from_planting(second)
  if is_same {
    expect typed.to_planting(garden_of([first]), none) fails Problem.name_taken
  } else {
    expect typed.to_planting(garden_of([first]), none).name == "Red Kuri melon"
  }
}

expect name_problem(garden_of([squash(100)]), none, "Squash100") is none

test "a row with a doubled space has taken the name that has a single one" {
  garden = garden_of([Planting { ..squash(100), name: "Red  Kuri" }])
  expect name_problem(garden, none, "Red Kuri") == :name_taken
}
