import ../rules/span { Span }

// A box that covers `days`, inside a parent whose whole width stands for `within`.
pub view Stretch(days: Span, within: Span, children: view(), ...div) {
  <div
    style.position="absolute"
    style.left="{percent(days.first - within.first, within)}%"
    style.width="{percent(days.length(), within)}%"
    ...
  >
    children()
  </div>
}

// Returns the width of this many days, as a percentage of the width of `within`.
pub fn percent(day_count: Int, within: Span) -> F64 {
  percent_per_day = 100.0 / F64(within.length())
  F64(day_count) * percent_per_day
}
