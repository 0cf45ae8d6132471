import ./rules/calendar { Day }
import ./state/plan

// A plan has no year, so a date is a month and a number. Every choice is a whole date, and there's
// never one that's half typed.
pub view DayField(label: Str, day: Day, is_fixed: Bool = false, on.choose: Day) {
  year = plan.garden.season.calendar
  month = year.month_at(day).month
  number = year.day_of_month(day)

  <div class="field" role="group" aria-label={label}>
    <span>{label}</span>
    <div class="choices">
      <select
        aria-label="{label}: month"
        disabled={is_fixed}
        value={month}
        on.change={on.choose(year.day(value, number))}
      >
        for it in year.months() key it.month {
          <option value={it.month.name}>{it.month.label}</option>
        }
      </select>
      <select
        aria-label="{label}: day"
        disabled={is_fixed}
        value={number}
        on.change={on.choose(year.day(month, value))}
      >
        for choice in 1..=month.length { <option value="{choice}">{choice}</option> }
      </select>
    </div>
  </div>
}
