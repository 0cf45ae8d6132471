// The hatching that joins two plantings on the days when they could cross.
import ../rules/garden { Id }
import ../rules/span { Span }
import ../state/plan
import ./layout { Row }
import ./stretch { Stretch }

// A band runs from the middle of one bar to the middle of the other, behind any bar in between.
pub view Bands(rows: [Row], shown: Span) {
  for crossing in plan.all_crossings key (crossing.first, crossing.second) {
    first = rows.find_where(row => row.id == crossing.first) else continue
    second = rows.find_where(row => row.id == crossing.second) else continue
    <Stretch
      class="hatched band screen-only"
      days={crossing.days}
      within={shown}
      style.grid-row-start="{min(first, second) + 1}"
      style.grid-row-end="{max(first, second) + 1}"
    />
  }
}

// Chromium can't place a box that spans rows on sheets of paper, so there each row draws its own
// part of the bands.
pub view BandsOnPaper(above: [Span], below: [Span], shown: Span) {
  for days in above key days.first {
    <Stretch class="hatched above" days={days} within={shown}/>
  }
  for days in below key days.first {
    <Stretch class="hatched below" days={days} within={shown}/>
  }
}

// The hatching goes over the two bars too, which tells them from one that a band only passes.
pub view Exposure(id: Id, shown: Span) {
  for crossing in plan.all_crossings key (crossing.first, crossing.second) {
    if crossing.involves(id) {
      <Stretch class="hatched exposed" days={crossing.days} within={shown}/>
    }
  }
}
