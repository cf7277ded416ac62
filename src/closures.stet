// The days when school is closed, which an organizer lists.
import calls { Edit }
import time { Date }
import server/backend { Now, Staff, Tx }
import ../share/dates
import ./booking
import ./rows { Closure, Reason }
import ./school_clock
import ./state { State }

// These catch a slip in a year or a month, which would give every parent dozens of days to answer.
const max_days_ahead = 550
const max_days_at_once = 31

// Adds one day, or each weekday through `last_day`. A day that's already listed is left as it is.
export mutation add(
  _: Staff,
  edit db: State,
  now: Now,
  reason: Reason,
  first_day: Date,
  last_day: Date?,
) {
  if db.school is none {
    fail calls.invalid("An admin has to set the school's time zone first.")
  }

  days = days_in(first_day, last_day else first_day, today: school_clock.today(db.school, now))
  new_days = days.filter(day => not db.closures.has(day))
  if new_days.is_empty() {
    fail calls.invalid("That's already on the list.", field: "first_day")
  }

  for day in new_days {
    invariant every listed: Date {
      if (old db).closures.has(listed) { db.closures.has(listed) }
    }

    db.closures.put(day, Closure { reason })
  }
}

fn days_in(first: Date, last: Date, today: Date) -> List<Date> {
  if first < today {
    fail calls.invalid("That day has already passed.", field: "first_day")
  }

  check_not_too_far(first, today, field: "first_day")
  if last < first {
    fail calls.invalid("The last day is before the first.", field: "last_day")
  }

  if time.days_between(first, last) >= max_days_at_once {
    fail calls.invalid("Add up to a month at a time.", field: "last_day")
  }

  check_not_too_far(last, today, field: "last_day")
  if first == last { return [first] }
  weekdays = first.through(last).filter(day => not dates.is_weekend(day))
  if weekdays.is_empty() { fail calls.invalid("That's a weekend.", field: "last_day") }
  weekdays
}

fn check_not_too_far(day: Date, today: Date, field: Str) {
  if time.days_between(today, day) > max_days_ahead {
    fail calls.invalid("That's over 18 months away. Check the year.", field: field)
  }
}

export mutation rename(_: Staff, edit db: State, day: Date, reason: Edit<Reason>) -> Reason {
  saved = db.closures.get(day) else fail calls.not_found("That day has been taken off the list.")
  new_reason = reason.over(saved.reason)
  db.closures.put(day, Closure { reason: new_reason })
  new_reason
}

// This cancels the day's swaps. The households' answers stay, so that they come back if the day is
// listed again.
export mutation remove(_: Staff, edit db: State, edit tx: Tx, day: Date) {
  now = school_clock.time_at(db.school, tx.now)
  if day < now.today { fail calls.invalid("That day has already passed.") }
  db.closures.remove(day)
  booking.call_off(edit db, db.agreed_on(day), tx.user_id, now)
}
