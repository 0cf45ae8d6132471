// The hatching that joins two plantings on the days when they could cross.
import ../rules/garden { Id }
import ../rules/span { Span }
import ../state/plan
import ./layout { Row }
import ./stretch { Stretch }

// A band runs from the middle of one bar to the middle of the other, behind any bar in between.
// These are only for the screen, and paper_bands.stet has those that are printed.
pub view Bands(rows: [Row], shown: Span) {
  for crossing in plan.all_crossings key (crossing.first, crossing.second) {
    first = rows.find_where(row => row.id == crossing.first) else continue
    second = rows.find_where(row => row.id == crossing.second) else continue
    <Stretch
      class="hatched band screen-only"
      days={crossing.days}
      within={shown}
      style.grid-row-start="{min(first, second) + 1}"
      style.grid-row-end="{max(first, second) + 1}"
    />
  }
}

// The hatching goes over the two bars too, which tells them from one that a band only passes.
pub view Exposure(id: Id, shown: Span) {
  for crossing in plan.all_crossings key (crossing.first, crossing.second) {
    if crossing.involves(id) {
      <Stretch class="hatched exposed" days={crossing.days} within={shown}/>
    }
  }
}
