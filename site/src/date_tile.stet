// A date that looks like a leaf from a calendar.
import time { Date }
import ../../share/dates

pub view DateTile(day: Date) {
  <time datetime="{day}" aria-label={dates.full(day)}>
    <span class="month">{dates.month(day)}</span>
    <b>"{day.day}"</b>
    <span>"{dates.weekday(day)} {day.year}"</span>
  </time>
}
