// Where things go in the figure, across and down.
import ../rules/calendar { Calendar, MonthSpan }
import ../rules/garden { Garden, Id }
import ../rules/planting { Planting }
import ../rules/row_order
import ../rules/sowing
import ../rules/span { Span }
import ../rules/species { Species }

// This many days are kept clear beside each bar and frost line, for their labels.
const label_room = 21

// Safe dates may run back to midwinter, so only this many days of each run have to be in sight.
const least_shading = 7

// The figure shows whole months, which take in both frosts, every bar and each run of safe dates.
// That goes for every planting, since the scale mustn't change when a bar is taken hold of.
pub fn days_shown(garden: Garden) -> Span {
  season = garden.season
  var first: Int = season.last_frost - label_room, last: Int = season.first_frost + label_room
  for id, planting in garden.plantings {
    first = min(first, planting.sown - label_room)
    last = max(last, planting.life(garden.margin).last + label_room)
    for safe in sowing.safe_spans(garden, id) {
      first = min(first, max(safe.first, safe.last + 1 - least_shading))
    }
  }

  Span {
    first: season.calendar.month_at(first).days.first,
    last: season.calendar.month_at(last).days.last,
  }
}

pub fn months_in(shown: Span, calendar: Calendar) -> List<MonthSpan> {
  var months = List<MonthSpan>(), day = shown.first
  while day <= shown.last {
    month = calendar.month_at(day)
    months.push(month)
    day = month.days.last + 1
  }

  months
}

// `number` is the one in the row's balloon, which counts down the whole figure.
pub data Row { key id: Id, number: Int, planting: Planting }
pub data Group { species: Species, rows: List<Row> }

pub fn groups(garden: Garden) -> List<Group> {
  var found = List<Group>(), number = 0
  for species in row_order.species_in(garden) {
    var rows = List<Row>()
    for id in row_order.ids_of(garden, species) {
      number += 1
      rows.push(Row { id, number, planting: garden.plantings[id] })
    }

    found.push(Group { species, rows })
  }

  found
}
