// The bands of hatching as they're printed, none of which shows on a screen. Chromium can't place a
// box that spans rows on sheets of paper, so there each row draws its own part of the bands.
import ../rules/crossings { Crossing }
import ../rules/garden { Id }
import ../rules/span { Span }
import ./layout { Row }
import ./stretch { Stretch }

// The runs of days that are hatched above a row's bar, and those below it.
pub data RowPart { above: List<Span>, below: List<Span> }

pub view PaperBands(part: RowPart, shown: Span) {
  for days in part.above key days.first {
    <Stretch class="hatched above" days={days} within={shown}/>
  }
  for days in part.below key days.first {
    <Stretch class="hatched below" days={days} within={shown}/>
  }
}

// Returns a part for each of one species' rows.
pub fn row_parts(rows: [Row], found: [Crossing]) -> List<RowPart> {
  gaps = hatched_gaps(rows, found)
  List.filled_by(rows.size, line => RowPart { above: gaps[line], below: gaps[line + 1] })
}

// Returns the runs of days that are hatched above each row, and then those below the last.
fn hatched_gaps(rows: [Row], found: [Crossing]) -> List<List<Span>> {
  var lines = Map<Id, Int>()
  for line, row in rows { lines[row.id] = line }
  var gaps = List.filled(rows.size + 1, List<Span>())
  for crossing in found.filter(it => lines.has(it.first)).sorted_by(it => it.days.first) {
    (first, second, days) = (lines[crossing.first], lines[crossing.second], crossing.days)
    for edit runs in gaps[min(first, second) + 1..=max(first, second)] {
      if edit runs.last() is some(run) and run.overlaps(days) {
        run.last = max(run.last, days.last)
      } else {
        runs.push(days)
      }
    }
  }

  gaps
}
