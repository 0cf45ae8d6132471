import ../rules/span { Span }

// A box that covers `days`, inside a parent whose whole width stands for `within`.
pub view Stretch(days: Span, within: Span, children: view(), ...div) {
  percent_per_day = 100.0 / F64(within.length())
  <div
    style.position="absolute"
    style.left="{F64(days.first - within.first) * percent_per_day}%"
    style.width="{F64(days.length()) * percent_per_day}%"
    ...
  >
    children()
  </div>
}
