import ../rules/calendar { Day }
import ../rules/fixtures { garden_of, melon, squash }
import ../rules/garden { Season }
import ../rules/planting { Isolation, Margin }

test "relatives are gathered, and numbered down the page" {
  found = groups(garden_of([squash(120), melon(100), squash(90)]))
  expect found.map(group => group.rows.map(row => (row.id, row.number)))
    == [[(1, 1), (3, 2)], [(2, 3)]]
}

test "the figure runs from March to October, unless a bar needs more" {
  expect days_shown(garden_of([])) == Span { first: 59, last: 303 }
  shown = days_shown(garden_of([squash(30), melon(280)]))
  expect shown == Span { first: 0, last: 423 }
  expect months_in(shown, :northern).size == 14
}

test "the figure has room to shade a week of each run of safe dates, or all of a shorter one" (
  sowings: [(Day, Isolation); 3],
  season: Season,
  margin: Margin,
) {
  var garden =
    garden_of(sowings.map(((day, isolation)) => squash(day, isolation: isolation)), margin: margin)
  garden.set_season(season)
  shown = days_shown(garden)
  for id, _ in garden.plantings {
    for safe in sowing.safe_spans(garden, id) {
      expect (safe.shared_with(shown)?.length() else 0) >= min(7, safe.length())
    }
  }
}
