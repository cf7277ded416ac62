// The school's name, and its time zone, which decides when a day has passed.
import calls { Edit }
import time { Date }
import tzdata
import server/backend { Staff, Tx, User }
import ./booking
import ./harms
import ./roles { Role }
import ./rows { School, SchoolName }
import ./school_clock
import ./state { State }

pub data Details { name: SchoolName, zone: Text }

fn saved_details(db: State) -> Details? {
  db.school.map(school => Details { name: school.name, zone: school.zone })
}

// This is none until an admin has set the school up.
export query details(_user: User, db: State) -> Details? { saved_details(db) }

export query zone_names(_: Staff) -> List<Text> { tzdata.names() }

// Any organizer can rename the school.
export mutation update(_: Staff, edit db: State, edit tx: Tx, change: Edit<Details?>) -> Details? {
  Details { name, zone } =
    change.over(saved_details(db)) else fail calls.invalid("Enter the school's name.")
  if db.school?.zone != zone and tx.role < Role.admin.rank() {
    fail calls.forbidden("Only an admin can set the school's time zone.")
  }

  if tzdata.load(zone) is none {
    fail calls.invalid("Choose a time zone from the list.", field: "zone")
  }

  school = School { name, zone }
  school_time = school_clock.time_at(db.school, tx.now)
  check_keeps_swaps(db, school_time.today, school_clock.today(school, tx.now))

  // A proposal that has run out mustn't come back if the clock goes back.
  booking.close_blocked_proposals(edit db, school_time)
  db.school = school
  saved_details(db)
}

// A swap's days decide who owes a day, and who sees whose contact details.
fn check_keeps_swaps(db: State, today: Date, new_today: Date) {
  claim if succeeds and harms.is_safe(db) and harms.is_safe_from(db, today) {
    harms.is_safe_from(db, new_today)
  }

  if new_today == today { return }
  (first, last) = (min(today, new_today), max(today, new_today))
  if db.visits.all().keys().any(((day, _)) => first <= day <= last) {
    fail calls.invalid(
      "That would change today's date while a swap is under way. Try again when both zones have the same date.",
      field: "zone",
    )
  }
}
