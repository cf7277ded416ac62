// The months that have closures, with each closure in the color of how it stands.
import time { Date, YearMonth }
import ../../share/dates
import ../../src/days { OwnDay }
import ./day_kind { DayKind, kind_of }

pub view Calendar(days: List<OwnDay>) {
  live months = Set.of(days.map(it => it.day.with_day(1)))

  <div class="months">
    for first in @months key first { <Month month={first.year_month()} days={days}/> }
  </div>
  <ul class="legend">
    for kind in DayKind.all key kind {
      <li><span class="day closed {kind.tone}"></span> {kind.label}</li>
    }
  </ul>
}

view Month(month: YearMonth, days: List<OwnDay>) {
  <div class="month">
    <h3>"{time.month_names[month.month - 1]} {month.year}"</h3>
    for i, initial in ["M", "T", "W", "T", "F", "S", "S"] key i {
      <span class="weekday" aria-hidden="true">{initial}</span>
    }
    for blank in 1..month.first_day().weekday() key blank { <span class="day"></span> }
    for date in month.first_day().through(month.last_day()) key date {
      <Day date={date} closure={days.first_where(it => it.day == date)}/>
    }
  </div>
}

view Day(date: Date, closure: read OwnDay?) {
  if closure is some(own) {
    kind = kind_of(own)
    label = "{dates.short(date)}: {kind.label}"
    <span
      class="day closed {kind.tone}"
      role="img"
      aria-label={label}
      title="{label} ({own.reason})"
    >
      "{date.day}"
    </span>
  } else {
    <span class="day" aria-hidden="true">"{date.day}"</span>
  }
}
