// A household's own days: its answer for each closure, and what has been arranged.
import calls
import time { Date }
import server/backend { Now, User }
import ../share/dates
import ../share/words
import ./access
import ./access { Home }
import ./booking
import ./rows { Answer, Mark }
import ./school_clock
import ./school_clock { SchoolTime }
import ./state { State }

pub data Guest { name: Text, children: Int }

// `host` is the name of the household that has our children, and `proposals` counts the open ones
// that use this day.
pub data OwnDay {
  key day: Date,
  reason: Text,
  answer: Answer?,
  host: Text?,
  guests: List<Guest>,
  proposals: Int,
}

export query mine(user: User, db: State, now: Now) -> List<OwnDay> {
  describe_all(db, access.home(db, user), school_clock.time_at(db.school, now))
}

pub fn describe_all(db: State, home: Home, now: SchoolTime) -> List<OwnDay> {
  proposals = db.open_proposals(home.id, now)
  db.closures.all().from(now.today).to_list().map(((day, closure)) => OwnDay {
    day,
    reason: closure.reason,
    answer: db.answer(day, home.id),
    host: db.visits.get((day, home.id)).map(booked => db.household(booked.visit.host).name),
    guests: guests_of(db, home, day),
    proposals: proposals.count(
      swap => swap.proposer.hosts_on == day or swap.partner.hosts_on == day
    ),
  })
}

fn guests_of(db: State, home: Home, day: Date) -> List<Guest> {
  visits = db.visits.all().under(day).map(row => row.value().visit)
  visits
    .filter(visit => visit.host == home.id)
    .map(visit => Guest { name: db.household(visit.guest).name, children: visit.children })
}

export mutation set_answer(user: User, edit db: State, now: Now, day: Date, answer: Answer) {
  (home, school_time) = (access.home(db, user), school_clock.time_at(db.school, now))
  put_answer(edit db, day, home.id, answer, school_time.today)
  booking.close_blocked_proposals(edit db, school_time)
}

// The caller has to close the proposals that this blocks.
pub fn put_answer(edit db: State, day: Date, home_id: Str, answer: Answer, today: Date) {
  if not db.closures.has(day) { fail calls.invalid("School is open that day after all.") }
  if day < today { fail calls.invalid("That day has already passed.") }
  check_keeps_swaps(db, day, home_id, answer)
  db.marks.put((day, home_id), Mark { answer })
}

fn check_keeps_swaps(db: State, day: Date, home_id: Str, answer: Answer) {
  if db.visits.has((day, home_id)) and answer is not :needs_cover {
    fail calls.invalid(
      "You have a host on {dates.short(day)}. Cancel that swap or single day first."
    )
  }

  coming = db.taken(day, home_id)
  offered = if answer is :can_host(places) { places } else { 0 }
  if offered < coming {
    guests = words.children(coming)
    fail calls.invalid(
      "You're hosting {guests} on {dates.short(day)}. Cancel a swap or a single day first."
    )
  }
}
